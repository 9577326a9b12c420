# Reviews

## 2027-01-09, at 543202b

One bug was found, in merging. The program wasn't changed.

### What was tried

- 60 random forms in Chromium, with pairing rules, blanks, missing parts, odd names and weights at
  the limit. Every tile, every legal setup's figures and 1,100 switch lines agreed with a separate
  model.
- Two and three students passing files: corrections, removals, files in the wrong order, shared
  parts with one name, Undo after a download, and getting a removed section back.
- Files that were empty, cut short, doubled, had a byte-order mark or had half a gram. Odd numbers,
  double clicks, Ctrl+Z in and out of a field, closing the tab in mid-entry, and full storage.
- Printing to PDF, in dark mode and with 256 legal setups and long names (21 pages). Eight
  attachments with 20 clashing circuits each opened in under 2 s.

### Bug: a corrected mistake comes back in a merge, under "Team signed"

**Input.** Sign the sample's Camera mast, download the file, and have Priya and Sam open it.

1. Priya mistypes the Shooter's weight as 6,840 g, signs, and sends her file to Sam, who merges it.
2. An hour later she puts it back to 8,640 g and signs. Two Undos have the same result.
3. Open her new file. The page says "This form already has everything that's in the file", and
   Merge is off, so press Cancel.
4. Open Sam's file, and press Merge with the ticks as they are.

**Right answer.** Sam's Shooter isn't ticked, and there are still 27 legal setups. Priya's correction
is the latest change, and this form has been given it. README.md says that "among three students the
latest change or removal wins", and that after an Undo "your next file corrects the last".

**What it did.** Sam's Shooter is ticked, with "Theirs is newer. They differ in weight." The packet
then has the Shooter at 6,840 g, signed by Priya, and is stamped **Team signed** with 29 legal
setups. It lists BCD at 50,855 g and BCDF at 51,745 g. They weigh 52,655 g and 53,545 g, and the
limit is 52,000 g.

The same was seen in two other ways.

- With no Sam: open Priya's second file, and then her first.
- With a removal and a limit: Priya removes the Hopper, signs a weight limit of 62,000 g, sends that
  to Sam, and undoes it all. After steps 3 and 4, the Hopper is gone, the limit is 62,000 g, and the
  stamp is still Team signed.

The three students' test in merge.tests passes because its model leaves this case out (`is_alike`).

### For the owner to decide

Each of these follows README.md's rules, and was seen to give a result that could hurt a team.

1. **"Keep this one" can lose a part's weight in a merge.** With two parts named Air supply, two
   students each keep a different one, and merge as ticked. Both parts are then gone, and BCD is
   legal, though it's 655 g over. One student is enough: if a teammate changed the Climber after
   the press, merging your file leaves her Climber needing neither part, and BC reads 46,300 g in
   place of 48,680 g. The offer says what needed the part, and the packet is a draft, but those
   sections have no blank and can be signed as they are. Should the need move to the kept part?
2. **A merge doesn't say when both students changed a section.** Priya enters 9,900 g for the
   Shooter, and later Sam ticks a Never with box in his copy of it. His is ticked on her computer,
   with his old weight, and the note is the usual "Theirs is newer". A removal counts as such a
   change too. Merging the removal of the Camera mast, which the Hopper's rules named, left a
   teammate's newly signed Hopper weight unticked, though she entered it after the removal was made.
3. **Undoing a merge after a download undoes the teammate's work on her computer.** Merge her new
   Ramp and her Shooter's weight, download, and Undo. Your next file has the Ramp's removal and the
   old weight ticked for her, even if the first download was only a backup.
4. **A section that's restored from a backup doesn't stay.** Remove the Hopper, send the file, and
   then tick the Hopper in an older file to get it back. It isn't ticked for your teammate, and her
   next file has its removal ticked, "after your last change to it".
5. **The made-up limits can be printed as signed.** A team that edits the sample and never opens
   Rulebook gets "Team signed" and "The rulebook is signed by Maya". Nothing in the packet says that
   the limits are a sample.
6. **A blank weight on the bench hides "too heavy".** With the base's weight blank and ABE on the
   bench, the Climber reads a plain "+8,590 g". The verdict below does name the blank.
