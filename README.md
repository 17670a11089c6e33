# Pylon Bolt Guide

A bolt-by-bolt guide for the ring joints of a cable car pylon. It works out a crisscross order,
shows each step from where each worker stands, and knows what to redo when a bolt is replaced or a
wrench fails its check. It runs in the browser, with no server.

It's written in Stet, whose pages are experimental, and it has been tried only in Chromium. The
forces come from the designer: the page doesn't calculate them, and the example's are made up.

    stet run --watch    # serves it at http://127.0.0.1:8080
    stet prove          # proves the claims
    stet test           # runs the tests
    stet test --scripts # also runs test/, which presses twice in real time, and needs Python
    slow/double_tap.py  # double-taps Done on a large pylon, with a slowed processor
    stet release        # writes the site to site/dist

## Using it

1. **Design** each ring: 3 to 120 bolts, 1 to 8 wrenches, the force for each pass, and the rework
   steps. No step by hand may come after the bolt's last tightening, so a finishing task, such as a
   paint mark, goes into that tightening's words. Once work on a ring begins, only its name can
   change.
2. **Guide** gives each worker a bolt and the way to it. Press Done after each step. In a final
   circuit, tick any nut that moves. Wrenches travel, so a pylon begins with **opening checks**: a
   ring gives no step, rework included, while any of its wrenches at work has neither passed a check
   nor tightened a bolt on this pylon. They're ordinary checks, and one that fails stops work.
   Rework that's waiting is listed meanwhile, as it is while a wrench is out.
3. **Check** a wrench whenever you like, and click a bolt to replace it. The rework comes next.
4. **Order** has a whole pass to print, and **Record** has all that was done, with a CSV download.

A ring that was saved with a step by hand after the last tightening still opens, and is guided as
its design says, under a notice that its rework may leave a nut slack. If it's started it can still
be renamed, and otherwise the form asks for the step to be mended first.

The browser keeps one pylon. The menu by its name downloads it, or opens one from another device.
Before a new pylon or a file replaces it, a warning says that it will be erased, and offers its
file. The warning names each wrench that's out, and counts the bolts that wait on each other
wrench's check, so that it can be checked before it leaves. The person may still go on.

Once any tab opens a file, even of the same pylon, or starts a new pylon, a question or form that
was already open changes nothing. It closes, or else its answer is refused, and a message says that
the pylon was replaced. A design that was half typed is lost then.

A first visit shows an example, whose forces and checks are made up. The page knows it by its name,
so it can't be renamed, and no other pylon can be given that name. "Rename…" says why, and offers
to start one's own pylon.

A notice stays up while a change to the record or a design couldn't be saved, and the browser asks
before a reload would lose that or a half-typed design. Another notice offers a damaged save until
it's discarded. "Limits" says what these miss: a tick, and a second damaged save.

## Going on short-handed

A wrench can be **stood down** from the guide's list, with a note, or by "Go on without B" under
"Stop work" and "Opening checks". That holds on every ring, even one that's added later. If bolts
wait on its check and it isn't out, the page asks for that check first. The record and its CSV show
the entry, and Undo treats it like a check.

A stood-down wrench gets no step, stops no work and owes no check, and no bolts wait on it. A good
check brings it back, and a failed one can't be entered meanwhile. A ring uses only its own letters,
unless a stand-in is chosen, and gives no step when it has no wrench at work.

- **A pass or final circuit** takes the usual order for the wrenches at work, in letter order, until
  its first step is done. Then it keeps that order, whoever leaves or returns. A change of crew
  doesn't spoil a circuit.
- **A step that's too large** for the crew is split into the largest equal parts that they can take,
  in the order that its bolts would have as a ring of their own. Once one part is done, the rest are
  steps in their own right. "Step 2 of 5" counts what's left as the present crew would do it.
- **A step or part** goes to its planned wrenches if all are at work, and otherwise to the first
  letters at work, by rising bolt number.
- **Rework** goes to the wrench that has the bolt in the design, or to the first letter at work if
  that one is stood down. Each wrench answers for the bolts that it really touched.
- **The Order tab** has the usual order for the wrenches at work, or the design's if there are none.

## Standing in

In the guide's list, a stood-down wrench whose place is empty offers "Use C instead" for each
**idle** wrench. That's one that's in another ring's design and not in this one's, and that isn't
out, stood down or already standing in here. Nothing is borrowed unless someone chooses it.

From then on, on that ring alone, C has B's place. It gets the steps and rework that B would get if
it had come back, in B's position among the letters. The choice is in the ring's record and CSV.
Like a replacement, it starts the ring, and Undo takes it back. The stand-in ends when B comes back,
or when C is stood down, which leaves the place empty. It doesn't resume by itself.

The ticket left these open:

- **A stand-in is checked like any wrench.** The ring waits for its opening check, stops while it's
  out, and asks for its closing check.
- **It still answers for its bolts after B comes back,** and stays in the list while they wait on
  it. If it fails then, they're reopened, but the ring's own wrenches go on. The ring is finished
  only once it has passed a check or been stood down.
- **Its checks and stand-downs are in the ring's record** from the time that it's first chosen
  there, and Undo treats them like any others.
- **It keeps its place** if the ring that it came from is removed or redesigned, and it can stand in
  on several rings at once.

## The rules it keeps

### Proved

These hold for every design and every sequence of events. The claims are in site/src/rules, apart
from those about the forms, which are in designer/draft.stet and saved.stet.

- **Each pass visits every bolt exactly once before the force rises,** however the crew changes. So
  does each final circuit. Rework is recorded apart from the passes, and never uses more force than
  the pass under way.
- **Wrenches that work together are evenly spaced.** In every step, split or whole, each gap between
  neighbors is less than one bolt from a perfect share of the ring. The usual order for a crew has
  the fewest steps it can.
- **A stood-down wrench gets no step on any ring, and no ring finishes until each bolt that it
  touched there is covered by a good check, redone or replaced.**
- **A stand-in gets just the steps of the place that it fills.** Choosing it leaves the ring with the
  order and rework that it would have if the place's own wrench had come back, and each turn goes to
  whoever has its place. No wrench has two places, and a place changes hands only as "Standing in"
  says.
- **Choosing a stand-in changes no other ring's steps.** It's accepted just when the place is empty
  and the wrench is idle.
- A check, a stand-down or a stand-in doesn't change the order of a pass or circuit that has begun.
  A stand-down or a stand-in leaves the same bolts waiting for rework, in the same order.
- **A failed check reopens exactly the bolts that the wrench touched since its last good check, on
  every ring.** Each goes to the start of its rework steps, and no other rework changes. A good
  check changes none, and replacing a bolt changes only that bolt's.
- A reopened bolt stays reopened until all of its steps are done, or a new bolt takes its place.
  Only one bolt of a ring is partway through its steps at a time.
- Each rework step is on the bolt that the designer said, at the designer's share of that bolt's
  force. It has no force if it's by hand, if no pass has reached the bolt, or if it's on a neighbor
  that's waiting to be replaced.
- No pass or circuit goes on until every reopened bolt has been tightened again, to the force of the
  last pass that visited it.
- The form saves no new or changed design with a step by hand after the bolt's last tightening.
- No wrench is given its first bolt on a pylon until it has passed a check there, and no step is
  recorded on a ring that's waiting for an opening check. A wrench that had already tightened a bolt
  unchecked, on a pylon from before this rule, goes on working.
- The guide gives a wrench that has failed no step on any ring until it passes a check. A bolt
  that's waiting to be replaced is given no force, except in the steps that fit the new one.
- A ring is finished only after a whole circuit at the last force, in which no nut moved and nothing
  was reworked, and only when every wrench that isn't stood down has passed a check since it last
  touched a bolt there. That includes a stand-in that has left. Such a circuit is never repeated,
  even if the crew changed during it.
- Only the step that's next can be recorded. It's always accepted once the ring's opening checks are
  done.
- A bolt can be replaced, or one of the ring's wrenches checked, at any time. The exception is a
  failed check of a wrench that's stood down.
- A wrench at work can be stood down just when it has failed and not passed since, or when no bolt
  on any ring waits on its check.
- Removing a ring leaves every other ring's record as it was.
- Only Undo takes a check or a stand-down out of the record. It takes out just the entry that was
  shown, and only if that's the last entry on every ring that shares it.
- After any change, and after a file is opened, each ring's record follows its design, entry by
  entry, and no work is left on a ring that isn't there.
- The example can't be renamed, and no other pylon can be renamed or started with its name.
- A change that's aimed at one pylon is refused by any that has taken its place, even a copy of it.
- A design never changes once work on its ring has begun.
- A ring is revised or removed only if its name and design are still the ones that were shown.

Claims in app.stet add that no screen removes a single ring, or discards a damaged save, before the
person has said yes to a question.

### Where the proofs stop

- They're about the record, and not the steel. They take each entry at its word, and don't know
  what a step that's done by hand does.
- They're about one pylon. Starting a new one or opening a file erases every ring and check, after a
  warning that's tested and not proved.
- They know which pylon a change was aimed at only by its generation, a count of the pylons that
  this browser has held, which starts again if the save is cleared or damaged. That each file and
  new pylon raises it, and that each question and press goes by the one that was shown, is tested.
- They're about calls that return. It isn't proved that nothing panics or runs out of memory.
- They're about a pylon that starts new, or whose record was checked as it was read. That the
  browser's save gets that check, and that the page asks only about a pylon's own rings, is tested.
- They know that a nut moved only once its tick is in the record. Getting it there is tested.
- That the guide shows the pylon's next step, and so none during opening checks, is tested.
- They don't say which of a ring's places a bolt is given to, or in what order bolts or waiting
  rework come.

### Checked as it runs

- A design is checked whenever one is made or read. Its forces have to rise, the last tightening in
  its rework has to be to the bolt's whole force, and a failed check's steps leave the neighbors
  alone.
- A saved pylon or a file is replayed when it's read. It's proved to be refused if a ring wouldn't
  have accepted its record, or if it has work on a ring that isn't there. That it's refused when a
  whole part is missing is tested. Its times, and checks of wrenches that no ring uses, aren't
  judged. Nor is a second stand-down or a failed check of a wrench that's stood down, which the page
  never writes. The wrench stays stood down, and the failure reopens its bolts as usual. Nor is
  whether another ring had a stand-in to lend, since that ring may have gone.

### Only tested

- The usual order is a crisscross, in which each wrench keeps to its own arc.
- A ring can always be finished, even short-handed, Undo offers a ring's last entry, and a pylon
  reads back as it was saved. Generated histories test these, with generated designs, against a
  separate model. They also test which order a pass takes, how its steps are split and counted, and
  who gets each part and each step of rework, with stand-ins and without. They test that "Ring
  finished" is true of each wrench in the last circuit. They miss the case under "Limits" in
  which Undo is stuck.
- A pylon from the first release still opens, as do generated ones with no opening checks, and no
  ring's order has changed since. One with no stand-in is guided as it was before there were any.
- The rework that's listed as still to do is what the guide goes on to give.
- Workers who turn their dials only when this device's cards say so have the step's force, and
  aren't told again for the next step at that force in the same tab. Generated workers test this
  with two tabs, reloads, and files from fast and slow clocks.
- Both dialogs that replace a pylon say that it will be erased, offer its file, and name the
  wrenches that are out or that bolts wait on.
- The printed order fits a page 720 pixels wide. That's tested for each crew's widest tables.
- Each question and form changes nothing once another tab has replaced the pylon, and is still
  answered after ordinary work there.
- A double press on Done, Undo or a row's × counts once, even if its second half arrives late.
- That the form makes the design that was typed, and that each button logs the entry that it names.
- Saving, files, ticks, two tabs at once, and all that the page shows: drawings, directions, counts
  and the record.

## Limits

- **A pylon knows only its own checks,** so a failure elsewhere reopens nothing on it.
- **A spare can't answer for another wrench's bolts.** When bolts wait on a wrench that isn't out,
  its check says to check that wrench and not a spare, or else to answer that it failed. A wrench is
  only a letter, so the page takes this on trust.
- **A file that's edited by hand may check a neighbor at under 100%.** The form always gives it
  100%, but the guide follows the file, and takes that step not to slacken the nut.
- **An example that was renamed before that was refused keeps its made-up checks.** It opens as it
  is, with no notice, and they count as opening checks. Conversely, a real pylon that was given the
  example's name back then is taken for the example.
- **A card can't know what another device has said since.** Workers who go between two devices'
  cards should check their dials against the banner.
- **A second failure reopens a wrench's bolts again,** even those that another wrench has redone,
  unless it passed a check in between.
- **The Order tab doesn't say that a wrench is out.** It goes on giving that wrench its bolts, on
  screen and on paper, until it's stood down.
- **The warning before a pylon is erased doesn't count waiting rework.** It's only about wrenches.
- **Undo can be stuck behind a check that no ring shows.** If the last ring to use a wrench is
  redesigned without it or removed, that wrench's checks stay in the log. Earlier checks and
  stand-downs then can't be undone, and the page gives no reason.
- **A second tab doesn't know of unsaved work.** If a failed check couldn't be saved, another tab
  goes on giving that wrench bolts. Once that tab saves, each has work that the other lacks.
- **A tick that couldn't be saved is lost on a reload,** with no lasting notice and no question.
- **A second tap clears a tick,** however quick, so read the button before pressing it.
- **Only one damaged save is offered.** If a second is damaged before the first is discarded, it
  can't be downloaded once the page has saved again, and the notice goes with the first.
- **"Bolts replaced" counts holes,** so a bolt that's replaced twice counts once.

## Where the brief was silent

- **The final circuit** comes after the designer's passes, in the same order and at the last force.
- **Bolts that are left over,** when the wrenches don't divide the count, make one short step at the
  end of the pass. It's evenly spaced too, and the other wrenches rest.
- **One crew has one set of wrenches.** Wrench A is the same tool on every ring, so its failure can
  reopen bolts on several. A wrench that has never been checked answers for all that it has touched.
  A rework step that's done by hand doesn't count as a touch.
- **The whole crew stops** while a wrench is out, until it passes a check or is stood down.
- **Rework goes one bolt at a time,** so that only one nut is slack. Its force is a share of what
  that bolt had reached. A bolt that no pass has reached stays hand tight, and a neighbor that's
  waiting to be replaced is left alone.
- **Bolts count clockwise from above.** Left and right are for a worker who stands outside the ring
  and faces it, so they'd be swapped on a flange that's bolted from inside.
- **Undo erases** a ring's last entry, so the record is a working log and isn't tamper-proof. A
  check or a stand-down can't be undone while any ring has an entry after it.
- **A card says to set its wrench** unless the page knows that it's at the step's force. It knows
  once the wrench has done a step at that force in this tab, on this ring. It stops knowing after a
  check, a reload or a file, or when a card in any tab asks for another force. So a card may say it
  needlessly, as it does at each step while another tab in sight asks for another force, or while
  the browser won't store the setting.
- **Done and Undo ignore a press** that's made within 0.4 seconds of the last entry, or while the
  page is still busy with it. They go by when the press was made, however late a slow phone gets to
  it. The second half of a double click or tap is also dropped if it lands on another control, such
  as the next pass's ×.
- **A tick on a nut that moved** is kept in the browser if there's room, stays on its nut if the crew
  changes, and comes back if its step is undone. It goes into a pylon's file only once the step is
  done. The tick boxes are in the banner, with the button that records them.
- **"Go on without B" asks first,** in the same dialog as the list's button, so it takes a note too.
- **The plan draws the wrenches' arcs** only while all that the pass was laid out for are at work,
  and the step keeps to them. Otherwise it puts each working letter by its bolt.
- **The Order tab warns** when the pass under way no longer follows the order that it shows.
- **With no wrench at work,** the record lists the waiting rework with no letter.
- **A wrench that failed and was stood down** is still named as out before its pylon is replaced.

## The code

In site/src, rules/ has the rules and no page. `saved.stet` keeps the pylon, `dials.stet` keeps what
the cards have said, and guide/, designer/, sheets/ and drawing/ have the views. A ring's state is
always replayed from the log. A new dialog has to close when `saved.generation` changes, as all
those on a ring's screen do, and goes in the table of questions in replacing.tests.
An `Order` knows only a ring's own letters, and its `Job` says which wrench has each of those places.
To review the proofs, start with rules/checks.stet, rules/stand_ins.stet and the claims under
`Order`, `Job` and `Pylon`. The spec functions in rules/record.stet say what their words mean.

The page uses Stet's look, icons, dialogs, menus, tabs, toasts, data table, sortable list and file
button. It leaves out extra/undo, which keeps whole copies in memory, because Undo here takes one
entry out of a saved log that several rings share. It leaves out widgets/shortcuts because the one
repeated action, Done, keeps the focus and takes Enter, and a stray key mustn't record a step.
