# Pylon Bolt Guide

The sections of a cable car pylon are joined by rings of bolts, which have to be tightened evenly.
This page guides a crew through each ring, one step at a time. It works out a crisscross order,
shows each step from where each worker stands, and knows what to redo when a bolt is replaced or a
wrench fails a check of its accuracy.

It runs in the browser, with no server. It's written in Stet, whose pages are experimental, and it
has been tried only in Chromium. The forces come from the designer: the page doesn't calculate them,
and those in its example and in this one are made up.

## Tightening a ring

Run `stet run --watch` in this folder, and open http://127.0.0.1:8080. A first visit shows an
example pylon. These steps replace it with your own, and finish a small ring. Leave a second between
presses, since a double press counts only once.

1. Press **Start your own pylon**. Type `Tower 14` under **Pylon name**, and press **Save**.
2. Press **Design the first ring**. Change **Name** to `Base` and **Bolts** to `4`, and leave
   **Wrenches** at 2. A *pass* tightens every bolt once, at one force. Press the × beside pass 3,
   which leaves passes at 400 and 900 N·m, and press **Save**.
3. The banner says "Opening checks", because a wrench has to pass a check before its first bolt.
   Press **Check A** and **It passed**, and then **Check B** and **It passed**.
4. The banner says "400 N·m" and "Tighten bolts 1 and 3 together." Below it, each worker has a card
   with their own bolt. Press **Done**.
5. Now suppose that wrench B seems wrong. In the list of wrenches, press **Check** beside B. The
   page lists what a failure would reopen, which is "Base: bolt 3". Press **It failed**, and the
   banner says "Stop work".
6. Once the wrench has been repaired, press **Check B** and **It passed**.
7. The designer's steps for putting a bolt right are called *rework*, and they come next. The banner
   says "Redoing bolt 3 · step 1 of 2" and "Slacken the nut and inspect the thread". Press **Done**.
   It says "Tighten it again". Press **Done**.
8. The pass goes on, at "Pass 1 · step 2 of 2". Press **Done**, and the force rises to "900 N·m".
   Press **Done** for each of the second pass's two steps.
9. The banner says "Final circuit 1 · step 1 of 2". A *final circuit* tries every nut again at the
   last force, and is repeated if you tick one that moves. Press **No nut moved** for each of its
   two steps.
10. The banner says "Closing checks". Press **Check A** and **It passed**, and then **Check B** and
    **It passed**. The banner says "Ring finished".

All of that was on the Guide tab, where you can also click a bolt to replace it. The Order tab has a
whole pass to print, and the Record tab has all that was done, with a CSV download.

## What's proved, and what's only tested

Stet's compiler proves these for every design and every sequence of events:

- Each pass visits every bolt exactly once before the force rises.
- Wrenches that work together are as evenly spaced as the number of bolts allows.
- A failed check reopens exactly the bolts that the wrench touched since its last good check.
- A ring is finished only after a whole circuit in which no nut moved, and once every wrench's work
  there has been covered by a good check, redone or replaced.

The rules below mark all that's proved. The proofs are about the record, and not the steel. They
take each entry at its word, and don't know what a step that's done by hand does. They cover one
pylon, which starts new or was checked as it was read. They also cover only calls that return, so it
isn't proved that nothing panics or runs out of memory.

These are only tested:

- The page shows the right drawings, directions, counts and record, and gives the pylon's own next
  step. The form makes the design that was typed, each button logs the entry that it names, and the
  page asks only about a pylon's own rings.
- Saving, files, ticks, double presses and two tabs at once work as the rules say.
- The order is a crisscross, and is the same in every release. The proofs don't say which worker
  gets a bolt, or in what order bolts or waiting rework come.
- A ring can always be finished, even short of wrenches, Undo offers a ring's last entry, and a
  pylon reads back as it was saved. Generated histories of generated designs test these against a
  separate model. They also test each pass's order, how its steps are split and counted, who gets
  each step, and that each wrench of a finished ring's last circuit has passed a check since.

## The rules

A rule that isn't marked **Proved** is at most tested. A **Limit** is something that the page leaves
undone.

### Designs

- A ring has 3 to 120 bolts, 1 to 8 wrenches, a force for each pass, and rework steps for a replaced
  bolt and for a failed check.
- A design is checked whenever one is made or read. Its forces have to rise, the last tightening in
  its rework has to be to the bolt's whole force, and a failed check's steps have to leave the
  neighboring bolts alone.
- **Proved.** The form saves no new or changed design with a step by hand after the bolt's last
  tightening. So a finishing task, such as a paint mark, goes into that tightening's words.
- A saved ring that has such a step still opens. It's guided as designed, under a notice that its
  rework may leave a nut slack. If it's started it can still be renamed, and otherwise the form asks
  for the step to be mended first.
- **Proved.** Once work on a ring has begun, only its name can change.
- **Proved.** A ring is revised or removed only if its name and design are still the ones that were
  shown. It's removed only after a yes to a question, and every other ring's record stays as it was.
- **Limit.** A file that's edited by hand may check a neighbor at under 100%, which the form never
  does. The guide follows the file, and takes that step not to slacken the nut.

### Passes and final circuits

- Bolts count clockwise from above. Left and right are for a worker who stands outside the ring and
  faces it, so they'd be swapped on a flange that's bolted from inside.
- The *usual order* for a crew is a crisscross, in which each wrench keeps to its own arc. Bolts
  that are left over make one short step at the end of the pass, while the other wrenches rest. The
  final circuits follow the passes, in the same order.
- **Proved.** Each pass visits every bolt exactly once before the force rises, however the crew
  changes. So does each final circuit.
- **Proved.** In every step, each gap between neighboring wrenches is less than one bolt from a
  perfect share of the ring. The usual order has the fewest steps that it can.
- **Proved.** Only the step that's next can be recorded, and it's always accepted once the ring's
  opening checks are done.
- **Proved.** A ring is finished only after a whole circuit at the last force, in which no nut moved
  and nothing was reworked. Such a circuit is never repeated, even if the crew changed during it.
- The tick boxes for nuts that move are in the banner, with the button that records them. A tick is
  kept in the browser if there's room, stays on its nut if the crew changes, and comes back if its
  step is undone. It's in the record, and so in the pylon's file and the proofs, only once its step
  is done.
- **Limit.** A second tap clears a tick, however quick, so read the button before pressing it.
- **Limit.** A tick that couldn't be saved is lost on a reload, with no lasting notice or question.

### Wrenches and their checks

One crew has one set of wrenches, so wrench A is the same tool on every ring. A bolt *waits on* a
wrench's check if that wrench has touched it since its last good check, or at any time if it has had
none. A step that's done by hand isn't a touch. A wrench that fails a check is *out* until it passes
one, or until it's *stood down*, which means that the crew goes on without it. The rest of a ring's
crew are *at work*.

- A ring gives no step, even of rework, while any wrench at work on it has neither passed a check
  nor tightened a bolt on this pylon. These *opening checks* are ordinary checks, so one that fails
  stops work.
- **Proved.** No wrench gets its first bolt on a pylon until it has passed a check there, and no
  step is recorded on a ring that's waiting for an opening check. In a saved pylon, a wrench that
  has already tightened a bolt unchecked goes on working.
- **Proved.** Any of a ring's wrenches can be checked at any time, except that a failed check can't
  be entered for one that's stood down.
- **Proved.** A failed check reopens exactly the bolts that the wrench touched since its last good
  check, on every ring. Each goes to the start of its rework steps, and no other rework changes. A
  good check changes none.
- **Proved.** A wrench that has failed gets no step on any ring until it passes a check. The whole
  crew of a ring stops while one of its wrenches is out.
- **Proved.** A ring is finished only when every wrench that isn't stood down has passed a check
  since it last touched a bolt there. These are its *closing checks*.
- **Limit.** A pylon knows only its own checks, so a failure elsewhere reopens nothing on it.
- **Limit.** A spare can't answer for another wrench's bolts. When bolts wait on a wrench that isn't
  out, its check says to check that wrench and not a spare, or else to answer that it failed. A
  wrench is only a letter, so the page takes this on trust.
- **Limit.** A second failure reopens a wrench's bolts again, even those that another wrench has
  redone, unless it passed a check in between.

### Rework

- **Proved.** A bolt can be replaced at any time, and that changes only its own rework.
- **Proved.** Rework is recorded apart from the passes. No pass or circuit goes on until every
  reopened bolt has been tightened again, to the force of the last pass that visited it.
- **Proved.** A reopened bolt stays so until all of its steps are done, or until it's replaced. Only
  one bolt of a ring is partway through its steps at a time.
- **Proved.** Each rework step is on the bolt that the designer said, at the designer's share of the
  force that this bolt had reached, and so never at more than the pass under way. It has no force if
  it's by hand, or if no pass has reached the bolt, which stays hand tight.
- **Proved.** A bolt that's waiting to be replaced gets no force, even as another's neighbor, except
  in the steps that fit the new one.
- Rework goes one bolt at a time so that only one nut is slack. What's still to do is listed just as
  the guide will give it, even during opening checks or while a wrench is out. With no wrench at
  work, the record lists it with no letter.
- **Limit.** "Bolts replaced" counts holes, so a bolt that's replaced twice counts once.

### Standing a wrench down

A wrench is stood down from the guide's list, or by "Go on without B" under "Stop work" and "Opening
checks". Both open the same dialog, which takes a note, and first asks for the wrench's check if
bolts wait on that and it isn't out. The record and its CSV show the entry.

- A stand-down holds on every ring, even one that's added later, until a good check brings the
  wrench back. Meanwhile the wrench stops no work and owes no check, and no bolts wait on it.
- **Proved.** A wrench at work can be stood down just when it's out, or when no bolt on any ring
  waits on its check.
- **Proved.** A stood-down wrench gets no step on any ring, and no ring finishes until each bolt
  that it touched there is covered by a good check, redone or replaced.
- A pass or circuit takes the usual order for the wrenches at work, in letter order, until its first
  step is done. A ring with no wrench at work gives no step.
- **Proved.** Once a pass or circuit has begun, it keeps its order, whoever is checked, leaves or
  joins. A change of crew leaves the same bolts waiting for rework, in the same order.
- A step that's too large for the crew is split into the largest equal parts that they can take, in
  the order that its bolts would have as a ring of their own. Once one part is done, the rest are
  steps in their own right. "Step 2 of 5" counts what's left as the present crew would do it.
- A step or part goes to its planned wrenches if all are at work, and otherwise to the first letters
  at work, by rising bolt number.
- Rework goes to the wrench that has the bolt in the design, or to the first letter at work if that
  one is stood down. Each wrench answers for the bolts that it really touched.

### Standing in

A ring has a *place* for each wrench of its design, and standing that wrench down leaves its place
empty. A wrench is *idle* on a ring if it's in another ring's design and not in this one's, and
isn't out, stood down or already in a place here. The guide's list offers each idle wrench for an
empty place, as in "Use C instead". C is then B's *stand-in*. A ring uses only its own letters
unless someone chooses one.

- **Proved.** A stand-in is accepted just when the place is empty and the wrench is idle, and
  choosing it changes no other ring's steps.
- **Proved.** A stand-in gets just the steps of its place. The ring has the order and rework that it
  would have if B had come back, with C in B's position among the letters.
- **Proved.** No wrench has two places on a ring. Unless it's undone, a stand-in lasts until B comes
  back, or until C is stood down, which empties the place. It doesn't resume by itself.
- The choice is in the ring's record and CSV, and like a replacement, it starts the ring. C's checks
  and stand-downs are in that record from the time that it's first chosen there.
- A stand-in is checked like any wrench. The ring waits for its opening check, stops while it's out,
  and asks for its closing check.
- It still answers for its bolts after B comes back, and stays in the list while they wait on it. If
  it fails then, they're reopened, but the ring's own wrenches go on.
- **Proved.** The ring is finished only once such a stand-in has passed a check or been stood down.
- A stand-in keeps its place if the ring that it came from is removed or redesigned, and it can
  stand in on several rings at once.

### Cards, the plan and the Order tab

- A worker's card says to set their wrench unless the page knows that it's at the step's force. It
  knows once the wrench has done a step at that force in this tab, on this ring. It stops knowing
  after a check, a reload or a file, or when a card in any tab asks for another force. So workers
  who go by the cards have the step's force, which generated workers test with two tabs, reloads,
  and files from fast and slow clocks.
- The plan of the ring draws the wrenches' arcs only while all that the pass was laid out for are at
  work, and the step keeps to them. Otherwise it puts each working letter by its bolt.
- The Order tab has the usual order for the wrenches at work, or the design's if there are none. It
  warns when the pass under way no longer follows that order. In print it fits a page 720 pixels
  wide, which is tested for each crew's widest tables.
- **Limit.** A card may say to set a wrench needlessly. It does so at each step while another tab in
  sight asks for another force, or while the browser won't store the setting.
- **Limit.** A card can't know what another device has said since. Workers who go between two
  devices' cards should check their dials against the banner.
- **Limit.** The Order tab doesn't say that a wrench is out. It goes on giving that wrench its
  bolts, on screen and on paper, until it's stood down.

### Undo, and double presses

- Undo erases a ring's last entry, so the record is a working log and isn't tamper-proof. That may
  be a step, a replacement, a stand-in, or a check or stand-down of any wrench in its record. A
  check or a stand-down can't be undone while any ring has an entry after it.
- **Proved.** Only Undo takes a check or a stand-down out of the record. It takes out just the entry
  that was shown, and only if that's the last entry on every ring that shares it.
- Done and Undo ignore a press that's made within 0.4 seconds of the last entry, or while the page
  is still busy with it. They go by when the press was made, however late a slow phone gets to it.
  The second half of a double click or tap is also dropped if it lands on another control, such as
  the next row's ×.
- **Limit.** If the last ring to use a wrench is redesigned without it or removed, that wrench's
  checks stay in the log, though no ring shows them. Earlier checks and stand-downs then can't be
  undone, and the page gives no reason. The generated histories miss this case.

### Saving, and files

- The browser keeps one pylon. The menu by its name downloads it, or opens one from another device.
- A save or a file is replayed when it's read, and is refused if a whole part of it is missing.
- **Proved.** It's also refused if a ring wouldn't have accepted its record, or if it has work on a
  ring that isn't there. No later change can make a pylon like that. That the browser's save is read
  in this way is only tested.
- A pylon from any release still opens, even with no opening checks. Stand-ins change nothing for a
  pylon that has none.
- A notice stays up while a change to the record or a design couldn't be saved. The browser asks
  before a reload would lose that, or a half-typed design. Another notice offers a damaged save
  until it's discarded.
- **Proved.** A damaged save is discarded only after a yes to a question.
- **Limit.** Reading a file doesn't judge its times, checks of wrenches that no ring uses, or
  whether another ring had a stand-in to lend, since that ring may have gone. Nor does it judge a
  second stand-down, or a failed check of a wrench that's stood down, which the page never writes.
  That wrench stays stood down, and the failure reopens its bolts as usual.
- **Limit.** A second tab doesn't know of unsaved work. If a failed check couldn't be saved, that
  tab goes on giving the wrench bolts. Once it saves, each tab has work that the other lacks.
- **Limit.** Only one damaged save is offered. If a second is damaged before the first is discarded,
  it can't be downloaded once the page has saved again, and the notice goes with the first.

### Replacing the pylon

- Starting a new pylon or opening a file erases every ring and check. A warning first says so, and
  offers the pylon's file. It names each wrench that failed its last check, even one that has been
  stood down. It also counts the bolts that wait on each other wrench's check, so that it can be
  checked before it leaves. The person may still go on.
- Once any tab replaces the pylon, even with the same pylon's file, a question or form that was
  already open changes nothing. It closes, or else its answer is refused, and a message says why. A
  half-typed design is lost then. After ordinary work in another tab, a question is still answered.
- **Proved.** A change that's aimed at one pylon is refused by any that has taken its place, even a
  copy of it.
- That proof knows a pylon only by its *generation*, a count of the pylons that this browser has
  held, which starts again if the save is cleared or damaged. That each file and new pylon raises
  it, and that each question and press goes by the one that was shown, is only tested.
- **Limit.** The warning is only about wrenches, and doesn't count waiting rework.

### The example pylon

- The example's checks are made up, like its forces, and the page knows it by its name. So "Rename…"
  says why it can't be renamed, and offers to start one's own pylon.
- **Proved.** The example can't be renamed, and no other pylon can be renamed or started with its
  name.
- **Limit.** A saved copy of the example under another name opens as it is, with no notice, and its
  made-up checks count as opening checks. A real pylon that was saved under the example's name is
  taken for the example.

## The code

    stet prove          # proves the claims
    stet test           # runs the tests
    stet test --scripts # also runs test/, which presses twice in real time, and needs Python
    slow/double_tap.py  # double-taps Done on a large pylon, with a slowed processor
    stet release        # writes the site to site/dist

| In site/src | What it has |
|-|-|
| rules/ | The rules, with no page. A `Pylon` has the rings and one log. A ring's `Job` is always replayed from that log. Its `Order` knows only places, and the job says which wrench has each. |
| saved.stet | The pylon that the browser keeps, and the only functions that change it. |
| replacing.stet | Each guard that keeps what was begun on one pylon from changing the next. |
| presses.stet | Each guard against a double press or a held key. |
| ticks.stet | The ticks on nuts that moved, until their step is done. |
| guide/ | The Guide tab. entries.stet logs its buttons and does Undo, and dials.stet decides a card's "Set to". |
| designer/, sheets/, drawing/ | The design form, the Order and Record tabs, and the drawings. |
| visitor.tests | The steps that the page tests share. readme.tests follows this file's example. |

A new dialog has to close when the pylon is replaced, as replacing.stet explains, and goes in the
table of questions in replacing.tests.

To review the proofs, start in rules/ with checks.stet and stand_ins.stet, and then read the claims
in order.stet, job.stet and pylon.stet and their parts. The spec functions that those use are in
record.stet, for one ring's record, and in log.stet, for the whole log. The claims about forms and
questions are in designer/draft.stet, saved.stet and app.stet. The spec functions, and the two
models of the steel in rules/pylon.tests and rules/history.tests, are kept apart from the code on
purpose.

The page uses Stet's look, icons, dialogs, menus, tabs, toasts, data table, sortable list and file
button. It leaves out extra/undo, which keeps whole copies in memory, because Undo here takes one
entry out of a saved log that several rings share. It leaves out widgets/shortcuts because the one
repeated action, Done, keeps the focus and takes Enter, and a stray key mustn't record a step.
