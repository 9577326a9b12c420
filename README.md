# Robot Inspection Packet

This is an inspection form for a robotics team whose robot has attachments that are swapped between
matches. Students describe the base and up to eight attachments. The page checks every permitted
combination against limits on weight, size, motors and wiring, shows the smallest combinations that
fail, and prints a packet of the setups that the team may use.

It runs in the browser, with no server. It's written in Stet, whose pages are experimental, and it
has only been tried in Chromium.

    stet run --watch    # serves it at http://127.0.0.1:8080
    stet test --scripts # runs the tests, some of them in Chromium
    stet prove          # proves the claims
    stet release        # writes the site to site/dist, to be served at the top of a site

## Getting a signed packet

The page opens on a sample robot, so you can try this at once.

1. The **Setups** screen says "27 legal setups out of 64". One of the smallest failures is Shooter +
   Climber + Claw arm, whose code is BCD, and its card says "52,655 g is 655 g over the limit of
   52,000 g." The screen also has a map of every combination, and a bench that draws any one.
2. Go to **Sections**, open the Air supply, which the Climber and the Claw arm share, and set its
   weight to 1725. That takes its signature off, so press Sign. There are now 28 legal setups.
3. Go to **Packet**. It's stamped Draft, and says that it's waiting for the Camera mast. Follow that
   link, and press Sign.
4. The packet is now stamped Team signed, and lists BCD at 52,000 g. Press "Print or save as PDF".

For your own robot, choose "Start a blank form" from the Team file menu. Add a section for each
attachment and each shared part, and have a student take each section, fill it in and sign it. Then
enter your competition's limits under **Rulebook**, and sign that too. The limits begin as a made-up
sample, and are no real competition's.

To work on several computers, download the team file and send it to everyone. When their files come
back, open each with "Open or merge…", read what it offers, and press Merge.

## The rules

### Which setups are legal

A setup is the base, some attachments, and one of each shared part that those need. It's
**permitted** if it keeps every pairing rule, and any other is neither legal nor a failure, and
isn't counted. A permitted setup is **legal** if it passes all of these checks, and otherwise it's a
failure. [legality.stet](site/src/rules/legality.stet) says this exactly.

- None of its pieces has a blank weight, height, port, wire or breaker. The frame has a size, each
  attachment has a mount, and each shared part that's needed is in the form. Only attachments may
  need one. A reach that's left empty is 0.
- No two pieces share a mount, no two circuits share a power port, and the base has them all. A
  shared part has its own mounts and ports, so two attachments that need it don't share a port.
- No breaker is too large for its wire.
- Its weight, length, width, height, reach, motors, breaker total and number of attachments are each
  at most the limit. A weight that isn't whole grams is turned down. Size is measured with
  everything fully extended.

### Pairing rules

Each attachment has three pairing rules, which are off at first. It can be **always fitted**. It can
go **only with** all of some other attachments, or at least one of them, which is one-way and asks
nothing while the list is empty. It can be **never with** some others, and it's enough that either
section says so.

- The rules are facts of the section that states them, and so is the choice of all or at least one,
  even while its list is empty. They follow an attachment whatever its name or letter.
- They may contradict each other. An attachment that's then in no permitted setup is named in its
  section, on Setups and in the packet.
- Rules that a hand-edited file gives to the base or a shared part ask nothing.

### Failures and the bench

- A smallest failure has no smaller permitted setup in it that fails.
- A setup with more attachments than the rulebook allows fails that limit. Two or more smallest
  failures that fail nothing else share one card, which comes last and counts once each setup that
  they rule out. A section goes by those that it's in, so if that's just one, it has an ordinary
  card.
- The map's tiles can be told apart without color, as its legend shows. A legal one is bold, a
  smallest failure is bold and struck through, any other failure is thin and struck through, and one
  that isn't permitted has a dashed edge. In high contrast the smallest failures are filled in too,
  and the drawing, the ports and a section's mounts keep their own colors.
- If nothing fails, the bench starts on a legal setup with the most attachments. It also draws and
  measures a setup that isn't permitted, and then names just the pairing rules that it breaks.
- Each of the bench's switches can always be pressed, and has a line such as "+8,590 g" or "−8,590
  g", which a screen reader reads after its name. That's the weight of the attachment, and of the
  shared parts that it needs and no other attachment on the bench does. The line ends ", too heavy",
  and stands out, if the bench would then be over the weight limit. Other checks and the pairing
  rules make no difference to it.
- The line is "Not weighed" if a weight in that figure is blank, or is that of a part which isn't in
  the form. A weight of 0 is a weight. A blank or missing part that stays on the bench either way
  counts as nothing toward "too heavy", as it does on the Weight gauge.

### Signatures and the stamp

- Changing a section or the rulebook, or its student, takes its signature off. Signatures don't
  decide what's legal, and the packet names each signer.
- The packet is stamped Draft until the rulebook and every section are signed, no section has a
  blank or a missing part, no two shared parts have one name, and every attachment is in a permitted
  setup. Being in no legal setup doesn't make a draft.
- Maya has signed the sample's rulebook. A blank form's is unsigned, and so is that of a form or a
  file from before rulebooks were signed.

### Entering, removing and saving

- An entry is saved when you leave its field, even by Back or a reload. A number that's turned down
  gets a notice of what the field takes, and the old value stays. If you left it by pressing Sign,
  that signs nothing.
- A section's titles follow its name as it's typed. A press on Sign straight from that field renames
  and signs the section, even one that was signed under its old name.
- Removing a section takes it out of every list, and unsigns the sections that named it.
- While two shared parts have the same name, ignoring case, both count, and their sections and the
  Packet screen say so. Blank names don't match. Rename one, or press "Keep this one", which removes
  the others of that name and makes each attachment that needed one need the kept one, as one step.
- The form is saved in this browser only. If it can't be read, a warning lets you download what was
  saved, until your next change takes its place.
- Undo goes back 200 steps, until a reload or until another tab saves. It leaves no trace, unless
  the team file has been downloaded since that step. Then it counts as a new change, so that your
  next file corrects the last, and if it drops a section, that's a removal.
- Starting a blank form, loading the sample and replacing the whole form record no removals of their
  own, and nor does an Undo or a Redo of one of those.

### What a merge offers and ticks

A merge offers each section, removal, rulebook or team's details that the file has differently. It
takes those that are ticked, you can change any tick, and one Undo takes it all back.

- **The later change is ticked,** going by each computer's clock, and in a tie yours is kept. A
  change always counts as later than the copy that it was made to, even if the clock is behind. So
  after a clock that was far ahead, the copy with more changes is the later until that time comes.
- A removal is timed as a change to its section. So a teammate's is ticked if it's later than your
  last change there, and a section that you've removed, or whose removal you've merged, is ticked
  only if they changed it afterward.
- The rulebook is timed and ticked as a section is. If neither has a time, theirs is ticked only if
  yours has the sample's limits and theirs has others. The team's details are ticked only if yours
  are blank.
- An offer gives both values of each field or limit that differs. For a list, such as mounts or
  circuits, it gives just the entries that would be added, lost or changed. A circuit is known by
  its device's name, so a renamed one is shown as lost and added.

### What a merge does

- Taking a removal does what Remove does, and frees the letter for that same merge. A section that
  loses an entry by it counts as later than the file's copy, however the file's clock was set.
- Your attachments keep their letters, and a new one keeps its own if that's free. The others then
  take the first free letters, and each offer says if its letter will differ from the file's.
- A ticked section loses no entry, so it may name an attachment that your form lacks, or that the
  same merge removes. That entry is shown as missing, isn't a blank, and counts as never fitted
  until the attachment arrives or you untick it. It stays even if a merge remembers that
  attachment's removal.
- **A removal that's overruled never costs a setup a shared part or a pairing rule.** Say that one
  form has removed a section, the other has it, and it's there after the merge. Then each section
  that remains has every entry for it that it had in the form that kept it. This goes for shared
  parts, Only with and Never with, on either computer, and with any ticks. A section that gets an
  entry back loses its signature, as the dialog says beforehand. It counts as changed just after
  both copies, so what a teammate has since entered in it is still ticked.
- Even with nothing ticked, Merge is on if it has either of two things to remember, which your file
  then passes on. One is the file's removals of sections that you don't have. The other is any later
  copy of a section or the rulebook that matches yours, and the dialog says so. Yours takes that
  copy's time and keeps its signature, so no earlier copy or removal of it is ticked. Among the
  files that you've merged, the latest change therefore wins. Cancel remembers nothing.

## Its limits

These are the things to watch for when a team shares the form.

- **The page can't tell that two students both changed one section.** The later copy is ticked, and
  comes with its old values of whatever the other student changed. So read an offer before you
  merge.
- Two copies may have different codes for one setup, so **print the packet from one copy**.
- When a removal is overruled, only the form that had the section can give an entry back. So check
  any attachment that it lacked.
- If two students each add the same shared part, it's two parts after a merge. The page can tell
  only by their names, so it misses one part that's under two names.
- Press "Keep this one" in just one copy. If two students each keep a different part, a merge ticks
  the removal of yours. Even after one press, a teammate's later copy of an attachment can need
  neither part.
- If you undo a merge after a download, your next file undoes the teammate's work on her computer
  too, even if that download was only a backup.
- A section that you restore from an older file isn't ticked for a teammate, and her file has its
  removal ticked again.
- Of several files that are dropped together, only the first is opened.
- A page from before pairing rules turns down today's team files, and drops the rules if it saves
  the form. So everyone should reload.

These hold on one computer too.

- The packet doesn't say that its limits are still the sample's.
- Anyone can sign under any name, and nothing can show that a signature in a file was really given,
  or that the numbers match the real robot.
- Whether two arms would hit each other isn't checked, so rule that out with Never with.
- A browser that lacks the Navigation API loses an unfinished entry at Back or Forward.

## What's proved

These hold for every form and every rulebook, whenever the calculation finishes. The claims are
beside the code, and those about the harm that must never happen are in
[promises.stet](site/src/rules/promises.stet).

### Setups

- The legal setups are just the combinations that keep every pairing rule and pass every check as a
  whole. Each is listed once, with the fewest attachments first. The failures are just the other
  permitted ones.
- No legal setup has two attachments on one mount or one power port, lacks a part that one of its
  pieces needs, or breaks any of the three pairing rules. A form with no pairing rules loses no
  setup to them, and has each attachment in a permitted one.
- A shared part is in a setup once if an attachment there needs it, and otherwise not at all. A
  setup's weight is the sum of its pieces' whole grams, its other seven measurements are what
  legality.stet defines, and each is held to its own limit.
- The smallest failures are exactly as defined above. Taking attachments off a legal setup leaves it
  legal if what's left is permitted, so a permitted setup is legal just when it has no smallest
  failure in it.
- The failures that share a card are just those that fail only the limit on attachments, if there
  are two or more. That card is the last, and every other failure has its own.
- A failing setup has at least one reason, and each reason is true of it.
- The pairing rules that are found for the packet are just those that are switched on, and those for
  the bench are just those that its setup breaks.
- A switch's line has the figure, "too heavy" and "Not weighed" just as the rules above say.
  Pressing the switch changes the bench's weight by just that figure, and a press that gives a legal
  setup is never called too heavy. This stops at the text of the line.

### The packet

These stop at the text of the rows.

- Each setup has one row, whose six figures are just what it measures.
- Each of the eight limits has a row with the rulebook's figure, and the listed setup that comes
  closest to it, with its true amount and what it has to spare.
- Each piece has one row with its weight, which names the student only if the section is signed and
  has no blank. The rulebook's student is named only if they've signed it.
- Each circuit has one row, with its port, wire and breaker, and whether it's a motor.
- The sections that the packet waits for are just those that lack a student or a signature, have a
  blank, or list a part that they can't have. It's a draft just when the rules above say so.

### Edits and merges

These stop at the functions that change the form. Each proof covers one edit or one merge, so none
says that the latest work wins once several files have gone round.

- Changing a section's facts or its student, the frame, or the rulebook's limits or its student,
  makes that change, takes that signature off, records the time, and leaves the other sections and
  limits alone. So a change to the limits always makes the packet a draft. Signing needs a student,
  and changes only the signature and the time.
- Removing a section records the time, and changes only the sections that named it, which lose those
  entries and their signatures. The base can't be removed.
- When one shared part replaces another, each attachment that needed the old part needs the new one
  and loses its signature. Sections that didn't name the old part are untouched.
- A merge offers just what the file has differently, and the removals of sections that you have. A
  section's letter and time aren't differences, and nor is the order in which its boxes were ticked.
- An offer is ticked just as the rules above say. A section that nobody has changed, such as one of
  the sample's, isn't ticked.
- If a teammate has the same form as you, and edits, signs or removes a section, or edits or signs
  the rulebook, that's ticked when you open their file, however their clock is set. So is what they
  change by an Undo or a Redo after a download, if you have their form as it was just before that
  press. This leaves out the team's details, a section that your form has never had, and a form
  that's dated at the end of Stet's calendar, in 20237.
- A merge never removes or restores a section that isn't ticked, and it removes each one whose
  removal is. Your form then has each of the file's removals, but for the sections that you've kept.
- A merge takes each ticked section whole, with its student and signature, and the frame with the
  base. It takes the limits with their student and signature. It leaves the rest alone, except that
  a later copy which matches gives yours its time, and that a section which named a removed one
  loses those entries and its signature.
- After that, a section gets back just the entries that the rule for an overruled removal gives it.
  If it gets any, it's unsigned and later than both copies, unless one is dated at the end of the
  calendar. Otherwise it's untouched.
- A section that's signed after a merge has the facts and the student that it was signed with, in
  one of the two forms.
- Say that you merge a file with at least the suggested ticks, and then open another. Of a section
  that you and the first file both have, no copy or removal is ticked unless it's later than the
  first file's, even if that one matched yours. So it is with the rulebook, if the first has a time.
- Your attachments keep their letters. A ticked section is left out only if it's a new attachment
  and all eight letters are taken, and then it's named.

## What's checked as it runs

A team file or a saved form is turned down if a number isn't whole or is out of range, if the base
isn't first, if two sections have the same id or letter, or if a section is both there and removed.
A file of more than 1,000,000 bytes is turned down too.

## What's only tested

- All that the page shows and does is only tested, against answers that were worked out by hand.
  That includes handing each proved function the right values and drawing its answer in the right
  place, as well as saving, Undo, noticing a download, two tabs at once and the example above.
- The wording of reasons, pairing rules and a merge's notes is only tested. So are a card's "Rules
  out", which names count as one, and that every fault of a setup is named.
- In the packet, the names, a piece's size, mounts and shared parts, the order of pieces and
  circuits, the sentence on each wire's largest breaker, and that a tie goes to the smallest setup
  are only tested. Most of the packet is also compared with a plain model, on generated forms.
- The proofs take it as given that a setup's code spells its letters. All 256 are tried.
- Every number's field is tried with an entry that's turned down, and then a click, a double click
  or a tap on Sign. Tests also check that Sign is off while a section has a blank, and that
  finishing an entry doesn't move it, from each field of the base and the rulebook and for names at
  four widths.
- For merges, it's only tested when Merge is on, that an offer shows every difference, which letter
  a new attachment gets, that a section which loses an entry outranks the file's copy, and that
  "Keep this one" replaces every other part of that name.
- Generated runs of edits and merges check that each signature is one that a student gave, and that
  among three students the latest change or removal wins. It isn't proved that every edit and merge
  keeps your record of earlier removals.
- Forms and files from before removals, signed rulebooks and pairing rules are tested to open with
  the same legal setups, and the last with the same signatures and stamp too.
- [A script](test/high_contrast.mjs) checks light and dark high contrast, as Chromium emulates it.

The layout on paper was only looked at, and getting the form back after a crash was only tried by
hand.

## The code

The code is in site/src. Its rules/ folder has no vars or views, so its claims can be proved.

| Where | What's there |
|-|-|
| rules/section, rulebook and signoff | A section and its three lists, the limits, and the student, signature and time that both have |
| rules/robot and rules/robot/ | The form and its lookups, and the parts that edit it, adopt from a file and revert it |
| rules/merging/ | offers decides what's offered, merge carries it out, and overruled gives entries back. Each thing that can be ticked is an *item*. |
| The rest of rules/ | Checking the setups, and whether the packet is a draft |
| form, bench and team_file | The state. Every edit goes through `form.change`. |
| words, merge_words, drawing and packet | The sentences, shapes and rows to show |
| app and views/ | The screens. Read views/sign_press before you draw anything above Sign. |

legality, reasons, promises, merging/outcome and every `spec fn` are only for the prover. Keep them,
and the tests' plain models, apart from the code that they check, even where they look alike.

Tests are beside their modules, and share helpers.tests. Those of Sign are in views/signature.tests.
Students who pass files around are in team_file.tests, one student with a ready-made file is in
views/file_dialog.tests, and merges that need no page are in rules/merging.

The page uses Stet's look, data_table, undo, uploads, icons, avatar, dialog, toasts, menus,
tooltips, shortcuts and combobox. These parts might have fitted, and were left.

- **tabs:** the screens are links, so that Back works and a section has an address.
- **data_table's grid,** for the circuits: a section has a few, and plain fields with their own
  labels are easier to fill in on a phone than a cell cursor is.
- **MultiSelect,** for shared parts and pairing rules: there are few, and checkboxes show them all
  with their weights or letters.
- **Stet's own number fields:** they say only "This isn't valid", and don't tell the page that
  they've turned an entry down, which Sign has to know.
- **sortable, panes and zoomable:** attachments go by their letters, and the drawing scales to fit.
