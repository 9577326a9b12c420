# Reviews

The three bugs below have since been fixed, and so have the owner's cases 7 and 8. In case 2, an
offer now shows both values. README.md says what holds today.

## 2027-01-09, at 543202b

One bug was found, in merging. The program wasn't changed.

### What was tried

- 60 random forms in Chromium, with pairing rules, blanks, missing parts, odd names and weights at
  the limit. Every tile, every legal setup's figures and 1,100 switch lines agreed with a separate
  model.
- Two and three students passing files: corrections, removals, files in the wrong order, shared
  parts with one name, Undo after a download, and getting a removed section back.
- Files that were empty, cut short, doubled, had a byte-order mark or had half a gram. Odd numbers,
  double clicks, Ctrl+Z in and out of a field, closing the tab in mid-entry, and full storage.
- Printing to PDF, in dark mode and with 256 legal setups and long names (21 pages). Eight
  attachments with 20 clashing circuits each opened in under 2 s.

### Bug: a corrected mistake comes back in a merge, under "Team signed"

**Input.** Sign the sample's Camera mast, download the file, and have Priya and Sam open it.

1. Priya mistypes the Shooter's weight as 6,840 g, signs, and sends her file to Sam, who merges it.
2. An hour later she puts it back to 8,640 g and signs. Two Undos have the same result.
3. Open her new file. The page says "This form already has everything that's in the file", and
   Merge is off, so press Cancel.
4. Open Sam's file, and press Merge with the ticks as they are.

**Right answer.** Sam's Shooter isn't ticked, and there are still 27 legal setups. Priya's correction
is the latest change, and this form has been given it. README.md says that "among three students the
latest change or removal wins", and that after an Undo "your next file corrects the last".

**What it did.** Sam's Shooter is ticked, with "Theirs is newer. They differ in weight." The packet
then has the Shooter at 6,840 g, signed by Priya, and is stamped **Team signed** with 29 legal
setups. It lists BCD at 50,855 g and BCDF at 51,745 g. They weigh 52,655 g and 53,545 g, and the
limit is 52,000 g.

The same was seen in two other ways.

- With no Sam: open Priya's second file, and then her first.
- With a removal and a limit: Priya removes the Hopper, signs a weight limit of 62,000 g, sends that
  to Sam, and undoes it all. After steps 3 and 4, the Hopper is gone, the limit is 62,000 g, and the
  stamp is still Team signed.

The three students' test in merge.tests passes because its model leaves this case out (`is_alike`).

### For the owner to decide

Each of these follows README.md's rules, and was seen to give a result that could hurt a team.

1. **"Keep this one" can lose a part's weight in a merge.** With two parts named Air supply, two
   students each keep a different one, and merge as ticked. Both parts are then gone, and BCD is
   legal, though it's 655 g over. One student is enough: if a teammate changed the Climber after
   the press, merging your file leaves her Climber needing neither part, and BC reads 46,300 g in
   place of 48,680 g. The offer says what needed the part, and the packet is a draft, but those
   sections have no blank and can be signed as they are. Should the need move to the kept part?
2. **A merge doesn't say when both students changed a section.** Priya enters 9,900 g for the
   Shooter, and later Sam ticks a Never with box in his copy of it. His is ticked on her computer,
   with his old weight, and the note is the usual "Theirs is newer". A removal counts as such a
   change too. Merging the removal of the Camera mast, which the Hopper's rules named, left a
   teammate's newly signed Hopper weight unticked, though she entered it after the removal was made.
3. **Undoing a merge after a download undoes the teammate's work on her computer.** Merge her new
   Ramp and her Shooter's weight, download, and Undo. Your next file has the Ramp's removal and the
   old weight ticked for her, even if the first download was only a backup.
4. **A section that's restored from a backup doesn't stay.** Remove the Hopper, send the file, and
   then tick the Hopper in an older file to get it back. It isn't ticked for your teammate, and her
   next file has its removal ticked, "after your last change to it".
5. **The made-up limits can be printed as signed.** A team that edits the sample and never opens
   Rulebook gets "Team signed" and "The rulebook is signed by Maya". Nothing in the packet says that
   the limits are a sample.
6. **A blank weight on the bench hides "too heavy".** With the base's weight blank and ABE on the
   bench, the Climber reads a plain "+8,590 g". The verdict below does name the blank.

## 2027-01-09, a second review, at dff3ff4

This looked where the first didn't. Two small bugs were found, both in the views, and neither makes
the packet wrong. The program wasn't changed, so the first review's bug is still there.

### What was tried

All of it was on the released site in Chromium, with mouse, key and touch events.

- About 3,700 random steps in two tabs, among them entries, ticks, Undo, Redo and Back. Now and then
  the open section or rulebook was compared with a newly opened tab's, and it never differed.
- Coming Back from another site after another tab had saved, with and without the back-forward cache.
  Killing the browser just after signing, and storage that's refused.
- Ctrl+Z in the merge dialog and across several fields, a double click on Merge over a checkbox, and
  a student's name that begins another's.
- Names with slashes, markup, a NUL or half an emoji, through a reload and a file. Long unbroken
  names on A4, and printing while a notice shows.
- Eight attachments with 25 shared parts, on a processor slowed four times. An edit or a change of
  screen took at most 0.7 s. The merge dialog's 33 offers could be scrolled at 320 pixels.
- High contrast, pressing a control while an entry is unfinished, and merges in which a removal
  loses to a later change.

### Bug: in high contrast, the map shows the smallest failures as legal

**Input.** Open the sample with forced colors on, as a Windows contrast theme has them. It was seen
with Chromium's emulation, both light and dark. Look at "Every combination".

**Right answer.** AC, AD, EF and BCD fail, so their tiles can be told from the legal ones.

**What it did.** Those four are drawn exactly as the legal tiles are, bold and not struck through,
while the other 33 failures are struck through. So the map reads as 31 legal setups, and BCD, which is
655 g over, looks just like BCE beside it. The legend's first three swatches are invisible. The
cards, the bench's verdict and the tiles' names for a screen reader are right.

### Bug: a press on Sign is lost when the name that's being typed wraps

**Input.** On a phone 390 pixels wide, open the sample's Camera mast. Type "Camera mast with ring
light" as its Name, and tap Sign without leaving the field first.

**Right answer.** The section is renamed and signed, as it is with "Camera and light mast".

**What it did.** It's renamed, and Sign moves 52 pixels down during the tap. Nothing is signed and
there's no notice, though the section does still ask to be signed. A mouse does the same at 1,366
pixels with "Camera mast with ring light and sensor".

### For the owner to decide

These follow README.md's rules or the page's own words, and go on from the first review's list.

7. **A merge can keep a section and still take what its removal did to the others.** This is the one
   that could hurt most. Sign the sample's Camera mast, and give Sam the file. He removes the Air
   supply, and signs the Climber and the Claw arm again. Later you weigh the Air supply at 2,400 g,
   sign it, and merge his file as ticked. The removal isn't ticked, and its offer says "In your form
   it's needed by Climber, Claw arm". But his copies of those two are ticked, so the part stays and
   nothing needs it. The packet is **Team signed** and lists BCD at 50,275 g, though with the Air
   supply it's 52,675 g, over the limit.
   - A pairing rule goes the same way. With the Shooter never with the Camera mast, and the mast
     removed by him and reweighed by you, the mast stays, the rule goes, and BF is listed under Team
     signed. Nobody unticked that rule.
   - On his computer, your file brings the Air supply back, and nothing needs it there either.

   Should a section that outlives its removal keep the entries that named it, or the merge warn?
8. **An offer doesn't name the section that it replaces.** The sample says "Change anything". You
   make its Shooter into your Catapult, and later Sam makes his copy of it into his Elevator. His
   file offers "Elevator", ticked, with "Theirs is newer. They differ in name, weight, student." The
   Catapult isn't mentioned, and it's gone after Merge. Should the offer give both names?
9. **Of several files that are dropped together, only the first is opened.** The dialog asks for one
   file, but nothing says that the others were left, or which one is being merged.
