# Reviews

## 2027-01-09, at 5eaeff4

I found three bugs, all seen in Chromium, and none in the order, the spacing or what a check reopens.

These turned up nothing:

- Some 1,400 random steps, checks, stand-downs, stand-ins and changes of ring on the built page, on
  five pylons. A separate model watched the visits, forces, spacing, offers and reopened bolts.
- Eleven rings of 120 bolts with 6,000 entries, and then a failure that reopened ten of them. Each
  press took about a tenth of a second or less.
- Forces typed as 1,400, 1.400 and 1400.5 in a browser set to Bolivian Spanish, which are refused. A
  note with a formula, quotes and markup in the CSV. Random clicks and reloads.
- A double tap on "Stand it down", with "Use H instead" appearing under the finger.

The cases below use Base (12 bolts, 4 wrenches) and Top (8 bolts, 2 wrenches), with passes at 400 and
900, the sample's rework, and all four opening checks passed.

### Bugs

1. **A worker who was told to set 900 isn't told to go back to 400,** in a second tab or on a second
   device.
   - Input: do three steps of Top. Open a second tab on Base. Do Top's fourth step in the first tab,
     and one step of Base in the second.
   - Or, by file: have the page already open on a phone. On a laptop, do four steps of Top and one of
     Base, and go to Top. Download the pylon and open it on the phone, which shows Base.
   - Right: Top's cards now tell A and B "Set to 900 N·m", so Base's should say "Set to 400 N·m".
     README.md says that a card does so "whenever it may be at another force". The laptop's do, and
     so do those of a phone that loads the page afterward.
   - Seen: none of Base's cards says to set its wrench, though the banner has 400 N·m. Workers who go
     by their cards would put 900 on first-pass bolts.
2. **A question that's left open is applied to another pylon, and can erase a ring's work there.**
   - Input: do a step of Top, press Design and "Remove ring", and leave the question up. In a second
     tab, open the file of "Tower 15", whose rings have the same names and designs and whose Top is
     started. Do three steps of its Top. Press Remove in the first tab.
   - Right: Tower 15 doesn't change, since the question was about another pylon's ring. The project's
     own test asks for that, but only with rings that differ, and one line's towers will be alike.
   - Seen: Tower 15's Top is erased, with the three steps that were in no file.
   - "Replace a bolt" needs no likeness. Left open with Top's bolt 5, while another tab opened a
     pylon whose second ring was "Head", of 24 bolts, it logged the replacement on Head.
3. **Undo is stuck behind a check that no ring has.**
   - Input: do two steps of Top, and fail A by mistake. On Base, pass D, and then redesign Base for 3
     wrenches.
   - Right: Undo offers A's failed check, which is now the last entry in both records. README.md
     refuses that only "while any ring has an entry after it".
   - Seen: Undo is disabled on both rings, with no reason given, and bolts 1 and 3 stay reopened.

### For the owner to decide

- **Should a second failure reopen bolts that a good wrench has redone?** C does Top's first pass for
  B. B comes back, C fails, and B redoes bolts 5 to 8. At the closing checks, C fails again. All four
  have to be slackened again, as SPEC.md's words require, though C hasn't touched them since. The
  dialog said only "It's out of use", and listed no bolts.
- **Should a file carry a tick on a step that isn't done?** At the last step of a final circuit, tick
  "Nut 8 moved", pass B, stand it down and do bolt 4. Download the pylon and open that file. The tick
  is gone, and one press gives "No nut moved in the last circuit". README.md says that it's left out
  of the file, but the page doesn't.
- **Should the warning before a pylon is erased mention waiting rework?** With four bolts reopened,
  one of them slack, and every wrench since passed, it names none. Opening an earlier file of the same
  pylon then shows all four as sound.
- **Is a notice enough for an older ring whose rework ends by hand?** After "Slacken the nut" as its
  last step, the pass goes on, and the plan counts that nut as "at 400 N·m".
- **Should a hand-edited file be trusted this far?** One had a neighbor checked at 40 N·m in place of
  400. Another named H, which no ring has, as a stand-in, though H was asked for its opening check.
- **Does "Bolts replaced" count bolts or holes?** It says 1 after bolt 5 has been replaced twice.
