# Reviews

## 2027-01-09, at 5eaeff4

I found three bugs, all seen in Chromium, and none in the order, the spacing or what a check reopens.

These turned up nothing:

- Some 1,400 random steps, checks, stand-downs, stand-ins and changes of ring on the built page, on
  five pylons. A separate model watched the visits, forces, spacing, offers and reopened bolts.
- Eleven rings of 120 bolts with 6,000 entries, and then a failure that reopened ten of them. Each
  press took about a tenth of a second or less.
- Forces typed as 1,400, 1.400 and 1400.5 in a browser set to Bolivian Spanish, which are refused. A
  note with a formula, quotes and markup in the CSV. Random clicks and reloads.
- A double tap on "Stand it down", with "Use H instead" appearing under the finger.

The cases below use Base (12 bolts, 4 wrenches) and Top (8 bolts, 2 wrenches), with passes at 400 and
900, the sample's rework, and all four opening checks passed.

### Bugs

1. **A worker who was told to set 900 isn't told to go back to 400,** in a second tab or on a second
   device.
   - Input: do three steps of Top. Open a second tab on Base. Do Top's fourth step in the first tab,
     and one step of Base in the second.
   - Or, by file: have the page already open on a phone. On a laptop, do four steps of Top and one of
     Base, and go to Top. Download the pylon and open it on the phone, which shows Base.
   - Right: Top's cards now tell A and B "Set to 900 N·m", so Base's should say "Set to 400 N·m".
     README.md says that a card does so "whenever it may be at another force". The laptop's do, and
     so do those of a phone that loads the page afterward.
   - Seen: none of Base's cards says to set its wrench, though the banner has 400 N·m. Workers who go
     by their cards would put 900 on first-pass bolts.
2. **A question that's left open is applied to another pylon, and can erase a ring's work there.**
   - Input: do a step of Top, press Design and "Remove ring", and leave the question up. In a second
     tab, open the file of "Tower 15", whose rings have the same names and designs and whose Top is
     started. Do three steps of its Top. Press Remove in the first tab.
   - Right: Tower 15 doesn't change, since the question was about another pylon's ring. The project's
     own test asks for that, but only with rings that differ, and one line's towers will be alike.
   - Seen: Tower 15's Top is erased, with the three steps that were in no file.
   - "Replace a bolt" needs no likeness. Left open with Top's bolt 5, while another tab opened a
     pylon whose second ring was "Head", of 24 bolts, it logged the replacement on Head.
3. **Undo is stuck behind a check that no ring has.**
   - Input: do two steps of Top, and fail A by mistake. On Base, pass D, and then redesign Base for 3
     wrenches.
   - Right: Undo offers A's failed check, which is now the last entry in both records. README.md
     refuses that only "while any ring has an entry after it".
   - Seen: Undo is disabled on both rings, with no reason given, and bolts 1 and 3 stay reopened.

### For the owner to decide

- **Should a second failure reopen bolts that a good wrench has redone?** C does Top's first pass for
  B. B comes back, C fails, and B redoes bolts 5 to 8. At the closing checks, C fails again. All four
  have to be slackened again, as SPEC.md's words require, though C hasn't touched them since. The
  dialog said only "It's out of use", and listed no bolts.
- **Should a file carry a tick on a step that isn't done?** At the last step of a final circuit, tick
  "Nut 8 moved", pass B, stand it down and do bolt 4. Download the pylon and open that file. The tick
  is gone, and one press gives "No nut moved in the last circuit". README.md says that it's left out
  of the file, but the page doesn't.
- **Should the warning before a pylon is erased mention waiting rework?** With four bolts reopened,
  one of them slack, and every wrench since passed, it names none. Opening an earlier file of the same
  pylon then shows all four as sound.
- **Is a notice enough for an older ring whose rework ends by hand?** After "Slacken the nut" as its
  last step, the pass goes on, and the plan counts that nut as "at 400 N·m".
- **Should a hand-edited file be trusted this far?** One had a neighbor checked at 40 N·m in place of
  400. Another named H, which no ring has, as a stand-in, though H was asked for its opening check.
- **Does "Bolts replaced" count bolts or holes?** It says 1 after bolt 5 has been replaced twice.

## 2027-01-09, a second look, at 7f7bd02

I looked where the review above didn't: clocks, slow phones, failed and damaged saves, the design
form and paper. I found five more bugs, all seen in Chromium on the released page. They're numbered
on from the three above, and use the same pylon unless they say otherwise.

These turned up nothing:

- Double taps on Check with "It passed" appearing under the finger, and Enter held on six buttons.
- Killing the browser just after a step or a failed check. No entry was lost, though the page twice
  came back on Top, when the work was on Base.
- Files that were cut short, began with a byte order mark, or had a ring's id twice.
- Forces typed as 400,5, 1e3, 0x400 and 950 Nm in an English browser, which are refused. Moving a
  step by hand to after the last tightening, by keyboard.
- The Order tab while another tab stood wrenches down and redesigned the ring, and a 120-step order
  printed from dark mode. The Record's search, and its times in La Paz.

### Bugs

4. **After a file from a device whose clock is fast, no card says to go back to 400.** Unlike bug 1,
   this happens in one freshly loaded tab, and a reload doesn't help.
   - Input: open a file in which three steps of Top are timed ten minutes ahead of this device's
     clock. Do the fourth step, so that A and B are told "Set to 900 N·m". Press Undo.
   - Right: both cards say "Set to 400 N·m", as they do when the file's times are in the past.
     README.md says that a card does so "whenever it may be at another force".
   - Seen: neither card says to set its wrench, though the banner has 400 N·m.
5. **On a slow phone with a large pylon, a double tap on Done sometimes records two steps.**
   - Input: eight rings of 120 bolts, 2 wrenches and three passes, with the eighth just begun (1,687
     entries). Slow the processor 12 times in Chromium's tools. Tap Done twice, 0.15 seconds apart.
   - Right: one step. README.md says that "a double press can't skip a step".
   - Seen: two steps in 2 of 20 tries, so bolts that nobody tightened are recorded as done. With
     4,806 entries it was 2 of 20 too. I didn't see it with 583 entries, or when slowed only 6 times.
6. **A double press on "Remove pass" removes two passes.**
   - Input: in the design of an unstarted ring with passes at 400, 900 and 1,400, double-click or
     double-tap the × of pass 2. Save.
   - Right: 400 and 1,400. One pass was pointed at, and the page drops a second press that lands on
     another row's control elsewhere.
   - Seen: only 400 is left, every time, so that's now the ring's final force. On pass 1, only 1,400
     is left. The form shows what's left, but says nothing, and has no undo.
7. **A second damaged save can't be downloaded once the page has saved again.**
   - Input: cut the end off Tower 14's save in the browser's storage. Reload, do a step of the
     example, and leave the notice up. Open Tower 15, do two steps, and damage its save in the same
     way. Reload, do a step, press "Download the damaged copy", and then discard the copy.
   - Right: Tower 15's text is offered too. README.md says that a notice stays up while "a damaged
     save is waiting to be downloaded or discarded".
   - Seen: the download is Tower 14's. After Discard the notice is gone, even on a reload. Tower 15's
     text is still in storage, but nothing on the page reaches it.
8. **A reload loses a tick that couldn't be saved, without asking.**
   - Input: at the last step of Base's first circuit, fill the browser's storage. Tick "Nut 3 moved",
     dismiss the message that changes couldn't be saved, and reload.
   - Right: the page's own notice stays up and the browser asks first, as README.md says of unsaved
     work, and as happens for a check.
   - Seen: no notice and no question. The tick is gone, and one press gives "No nut moved in the last
     circuit".

### For the owner to decide

- **Should the example's made-up checks count on a real pylon?** Rename the example, add a ring and
  remove the other four. The notice about the example is gone, the ring asks for no opening checks,
  and its record has good checks that nobody made.
- **Should the Order tab say that a wrench is out?** After B fails, it still gives B its bolts, on
  every ring, with no word of the failure. That's the sheet that's printed and taken up the pylon.
- **Should a tick box ignore a double tap, as Done does?** Two taps on "Nut 3 moved" tick it and
  clear it, and the button goes back to "No nut moved".
- **Should a tab be told that another holds unsaved work?** With storage full, fail A. Free the
  space, and do steps in a second tab, which goes on giving A bolts. The first tab keeps its notice,
  and its next entry isn't saved either, so each tab has work that the other lacks.

## What came of these

Bugs 1, 2, 4, 5 and 6 are fixed, and the example can no longer be renamed. The owner has settled the
other questions: the rest stays as it is. README.md gives bugs 3, 7 and 8 under "Limits".
