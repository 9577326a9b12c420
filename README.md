# Robot Inspection Packet

An inspection form for a robotics team whose robot has attachments that are swapped between
matches. It checks every permitted combination of up to eight attachments against limits on weight,
size, motors and wiring, shows the smallest combinations that fail, and prints a packet of the setups
that the team may use. It runs in the browser, with no server, and opens on a sample robot.

- **Sections** has a section for the base, each attachment and each shared part. A student takes
  one, fills it in and signs it. An attachment's has its pairing rules, which say what it may be
  combined with. Students on different computers pass the team file around, and merge it a section
  at a time.
- **Rulebook** has the limits, which a student signs too. They begin as a made-up sample, and are no
  real competition's.
- **Setups** has the smallest failures, a map of every combination, and a bench that draws any one.
  Each of the bench's switches says what it does to the weight.
- **Packet** is what you print for the inspector.

It's written in Stet, whose pages are experimental, and has only been tried in Chromium.

    stet run --watch    # serves it at http://127.0.0.1:8080
    stet test --scripts # runs the tests, some of them in Chromium
    stet prove          # proves the claims
    stet release        # writes the site to site/dist, to be served at the top of a site

## The rules that it keeps

A setup is the base, some attachments, and one of each shared part that those need. It's
**permitted** if it keeps every pairing rule. Each attachment has three, which are off at first.

- **Always fitted.**
- **Only with** all of some other attachments, or at least one of them. This is one-way, and an empty
  list asks nothing.
- **Never with** some other attachments. It's enough that either section says so.

A setup that isn't permitted is neither legal nor a failure. A permitted one is **legal** if it
passes all of these checks, and [legality.stet](site/src/rules/legality.stet) says both exactly.

- None of its pieces has a blank weight, height, port, wire or breaker. The frame has a size, each
  attachment has a mount, and each shared part that's needed is in the form. Only attachments may
  need one.
- No two pieces share a mount, and no two circuits share a power port. The base has them all.
- No breaker is too large for its wire.
- Its weight, length, width, height, reach, motors, breaker total and number of attachments are each
  at most the limit. Weights are whole grams, and anything else is turned down.

You may also notice these.

- All permitted combinations are checked, and only those are counted. One with more attachments than
  the rulebook allows at once is shown as failing that limit. A smallest failure has no smaller
  permitted setup in it that fails.
- Two or more smallest failures that fail only the limit on attachments share one card, which comes
  last, and counts once each setup that they rule out. A section goes by those that it's in, so if
  that's just one, it has an ordinary card.
- The map's four kinds of tile can be told apart without color, and the legend shows each. A legal
  one is bold, a smallest failure is bold and struck through, any other failure is thin and struck
  through, and one that isn't permitted has a dashed edge. In high contrast, the smallest failures
  are filled in too, and the drawing, the ports and a section's mounts keep their own colors.
- The bench draws and measures a setup that isn't permitted, and its verdict names just the pairing
  rules that it breaks. If nothing fails, the bench starts on a legal setup with the most
  attachments.
- A switch's second line is the weight that pressing it adds or takes off, as in "+8,590 g" or
  "−8,590 g". That's the attachment, and the shared parts that it needs and no other attachment on the
  bench does. The line ends ", too heavy", and stands out, if the bench would then be over the weight
  limit. It's the same when the setup fails another check or isn't permitted, and a switch can always
  be pressed. A screen reader reads the line after the switch's name.
- The line is "Not weighed" if a weight in that figure is blank, or is that of a part which isn't in
  the form. A weight of 0 is a weight. A blank or missing part that stays on the bench either way
  isn't in the figure, and counts as nothing toward "too heavy", as it does on the Weight gauge.
- Pairing rules may contradict each other. An attachment that's in no permitted setup is named in
  its section, on Setups and in the packet, which is then a draft. Being in no legal setup doesn't
  make a draft.
- Pairing rules are facts of the section that states them, and follow an attachment whatever its
  name or letter. The choice of all or at least one is a fact too, even while its list is empty.
  Rules that a hand-edited file gives to the base or a shared part ask nothing.
- Removing an attachment takes it out of every list, and unsigns the sections that named it. In a
  merge, that counts as later than the file's copies of those sections, however its clock was set.
- A merged section may name an attachment that your form lacks. That entry is shown as missing,
  isn't a blank, and counts as never fitted until the attachment arrives or you untick it. A ticked
  section loses no entry, so this goes even for an attachment that the same merge removes. The entry
  also stays when a merge only remembers the removal of an attachment that you don't have.
- A shared part has its own mounts and ports, and nothing else in the setup may use those. So two
  attachments that need the same powered part don't share a port.
- Size is measured with everything fully extended at once. Whether two arms would hit each other
  isn't checked, so rule that out with Never with.
- A reach that's left empty is 0.
- An entry is saved when you leave its field, even by Back or a reload. A browser that lacks the
  Navigation API loses it at Back or Forward. A number that's turned down gets a notice of what
  the field takes, and the old value stays. If you left it by pressing Sign, that signs nothing.
- A section's titles follow its name as it's typed. A press on Sign straight from that field renames
  and signs the section, even one that was signed under its old name.
- Changing a section or the rulebook, or its student, takes its signature off. Signatures don't
  decide what's legal, but the packet is stamped Draft until the rulebook is signed, and every
  section is signed and has no blank or missing part. The packet names each signer. Anyone can sign
  under any name.
- Maya has signed the sample's rulebook. A blank form's is unsigned, and so is that of a form or a
  file from before rulebooks were signed.
- Your attachments keep their letters in a merge, and a new one keeps its own if that's free in your
  form. The others then take the first free letters. Each offer says if its letter will differ from
  the file's. Two copies may then have different codes for one setup, so **print the packet from one
  copy**.
- If two students each add the same shared part, it's two parts after a merge, and both count. The
  page can tell only by their names, so it misses one part that's under two names. While two have
  the same name, ignoring case, their sections and the Packet screen say so, and the packet is a
  draft. Blank names don't match. Rename one, or press "Keep this one", which removes any others of
  that name, and makes each attachment that needed one need the kept one, as one step to undo.
  Settle it in one copy. If two students each keep a different one, a merge ticks the removal of
  yours.
- The clock decides a tick. A merge ticks the sections that the file changed later, going by each
  computer's clock, and you can choose otherwise. In a tie, yours is kept. A change always counts as
  later than the copy that it was made to, even if the clock is behind. So if the form came from a
  computer whose clock was far ahead, the copy with more changes is the later until that time comes.
- The offer of a section that you have gives both values of whatever differs. For a list, such as
  mounts or circuits, it gives just the entries that would be added, lost or changed. A circuit is
  known by its device's name, so a renamed one is shown as lost and added.
- **The page can't tell that two students both changed one section.** The later copy is ticked, and
  comes with its old values of whatever the other student changed. So read an offer before you merge.
- A removal is a change to that section, and is timed as one. A teammate's is offered as a removal,
  and is ticked if it's later than your last change to the section. Taking it does what Remove does,
  and frees the letter for that same merge. A section that you've removed, or whose removal you've
  merged, is ticked only if they changed it afterward.
- **A removal that's overruled never costs a setup a shared part or a pairing rule.** Say that one
  form has removed a section, the other has it, and it's there after the merge. Then every entry that
  named it in the form that had it is there after the merge too, in each section that remains. This
  goes for shared parts, Only with and Never with, on either computer, whether the ticks were
  suggested or set by hand. A section that gets an entry back loses its signature, and counts as
  changed just after both copies, so what a teammate has since entered in it is still ticked. The
  dialog says so before you merge, and one Undo takes it all back. Only the form that had the section
  can give an entry back, so check any attachment that it lacked.
- Merge also remembers the file's removals of sections that you don't have, even with nothing
  ticked, so that your file passes them on.
- Among the files that you've merged, the latest change wins, even one that matches what you had. If
  a file has a later copy of a section or the rulebook that matches yours, Merge is on and the dialog
  says why. Yours then takes that copy's time and keeps its signature, so no earlier copy or removal
  of it is ticked, and your file passes the correction on. Cancel remembers nothing.
- Starting a blank form, loading the sample and replacing the whole form record no removals of their
  own, and nor does an Undo or a Redo of one of those.
- The rulebook is timed and ticked as a section is, and its offer gives both values of each limit
  that differs. If neither has a time, theirs is ticked only if yours has the sample's limits and
  theirs has others. The team's details are ticked only if yours are blank.
- A page from before pairing rules turns down today's team files, and drops the rules if it saves
  the form. So everyone should reload.
- If the saved form can't be read, a warning lets you download what was saved, until your next
  change takes its place.
- The form is saved in this browser only. Undo goes back 200 steps, until a reload or until another
  tab saves. It leaves no trace, unless the team file has been downloaded since that step. Then it
  counts as a new change, so that your next file corrects the last. If it drops a section, that's a
  removal.

## Its limits

- After "Keep this one", a teammate's later copy of an attachment can need neither part. Her copy
  still names the part that was removed, and loses that entry when she merges your file.
- If you undo a merge after a download, your next file undoes the teammate's work on her computer
  too, even if that download was only a backup.
- A section that you restore from an older file keeps that file's time. So it isn't ticked for a
  teammate who has merged its removal, and her file has the removal ticked again.
- The packet doesn't say that its limits are still the sample's.
- Of several files that are dropped together, only the first is opened.

## What's proved

These hold for every form and every rulebook, whenever the calculation finishes. The claims are in
[site/src/rules](site/src/rules), [packet.stet](site/src/packet.stet),
[changes.stet](site/src/changes.stet) and [words.stet](site/src/words.stet), and those about the harm
that must never happen are in [promises.stet](site/src/rules/promises.stet).

**Setups**

- The list of legal setups has every combination that keeps every pairing rule and passes every check
  as a whole, and no other. Each is there once, with the fewest attachments first. The failures are
  just the other permitted ones.
- No legal setup has two attachments of which either is never with the other, lacks one that's
  always fitted, or has one without what it goes only with. A form with no pairing rules loses no
  setup to them, and has each attachment in a permitted one.
- The rules that are found for the packet are just those that are switched on, and the rules that are
  found for the bench are just those that its setup breaks. Their sentences are only tested.
- No legal setup has two attachments on one mount or on one power port, or lacks a part that one of
  its pieces needs.
- A shared part is in a setup once if an attachment there needs it, and otherwise not at all. A
  setup's weight is the sum of its pieces' whole grams, and its other seven measurements are what
  legality.stet defines them to be. Each is held to its own limit.
- The smallest failures are exactly the failing setups in which every smaller permitted setup is
  legal. Taking attachments off a legal setup leaves it legal if what's left is permitted. So a
  permitted setup is legal just when it has no smallest failure in it.
- The failures that share a card are just those that fail only the limit on attachments, if there
  are two or more, and every other has its own. Drawing the cards, and "Rules out", are only tested.
- A failing setup has at least one reason, and each reason is true of it. That every one of its
  faults is named is only tested.

**The bench's switches.** These stop at the text of a line. That it's drawn on the right switch, for
the bench and the form as they are now, is only tested, and so is marking it to stand out.

- The figure is the weight of the attachment, and of the shared parts that it needs and no other
  attachment on the bench does. Pressing the switch changes the bench's weight by just that much.
- A line is "Not weighed" just when one of those weights is blank, or one of those parts isn't in the
  form. Any other ends ", too heavy" just when the bench would be over the limit after the press, so
  never if the press gives a legal setup. A blank weight that stays on the bench counts as 0 in that.

**The packet.** These stop at the text of the rows. Handing them the list of legal setups, and
drawing them under the right headings, is only tested.

- Each setup has one row, whose six figures are just what it measures.
- Each of the eight limits has a row with the rulebook's figure, and the listed setup that comes
  closest to it, with its true amount and what it has to spare. The sentence that gives each wire's
  largest breaker isn't proved.
- Each piece has one row, with its weight. It names the student only if the section is signed and
  has no blank.
- Each circuit has one row, with its port, wire and breaker, and whether it's a motor.
- The sections that keep the packet a draft are just those that lack a student or a signature, have
  a blank, or list a part that they can't have.
- The packet is a draft just while there's such a section, the rulebook lacks a student or a
  signature, two shared parts have one name, or an attachment is in no permitted setup. Drawing the
  stamp from that is only tested, and so is which names count as one.
- It names the rulebook's student only if they've signed it.

**Edits and merges.** These stop at the functions that change the form. That each field and button
calls the right one is only tested. Each proof covers one edit or one merge, so none says that the
latest work wins once several files have gone round. It also isn't proved that editing a section or
merging keeps your record of earlier removals, which stops those sections from coming back.

- Changing a section's facts or its student, the frame, or the rulebook's limits or its student,
  makes that change, takes that signature off, records the time, and leaves the other sections and
  limits alone. So a change to the limits always makes the packet a draft. Signing needs a student,
  and changes only the signature and the time.
- Removing a section records the time, and changes only the sections that needed it or had it in a
  pairing rule, which lose those entries and their signatures. The base can't be removed.
- When one shared part replaces another, each attachment that needed the old part needs the new one
  and loses its signature. Sections that didn't name the old part are untouched. That "Keep this one"
  does this to each other part of that name is only tested.
- A merge offers each section, rulebook or team's details that the file has differently, and each
  removal of a section that you have. It offers nothing else. A section's letter and time aren't
  differences, and nor is the order in which its boxes were ticked.
- An offered section or removal is ticked just when its time is later than that of your copy of the
  section, or of your removal of it. A section that nobody has changed, such as one of the sample's,
  isn't ticked. The rulebook is ticked as the rules above say.
- Say that a teammate has the same form as you, and edits, signs or removes a section, or edits or
  signs the rulebook. That's ticked when you open their file, however their clock is set, unless the
  form is dated at the end of Stet's calendar, in 20237.
- So is what they change by an Undo or a Redo after a download, if you have their form as it was
  just before that press. This leaves out the team's details, and a section that your form has never
  had. Noticing the download is only tested.
- A merge never removes or restores a section that isn't ticked, and it removes each one whose
  removal is. Your form then has each of the file's removals, but for the sections that you've kept.
- A merge takes each ticked section whole, with its facts, student and signature together, and the
  frame with the base. It takes the limits with their student and signature. It leaves the rest
  alone, except that a later copy which matches gives yours its time, and that a section which named
  a removed one loses those entries and its signature. That such a section then counts as later than
  the file's copy is only tested.
- After that, and whatever is ticked, a section gets back just the entries that the rule for an
  overruled removal gives it. If it gets any, it's unsigned and later than both copies, unless one is
  dated at the end of the calendar. Otherwise it's untouched.
- A section that's signed after a merge has the facts and the student that it was signed with, in one
  of the two forms.
- Say that you merge a file with at least the suggested ticks, and then open another. Of a section
  that you and the first file both have, no copy or removal is ticked unless it's later than the
  first file's, even if that one matched yours. So it is with the rulebook, if the first has a time.
- Your attachments keep their letters. A ticked section is left out only if it's a new attachment
  and all eight letters are taken, and then it's named. Which letter a new one gets is only tested.

## What's checked as it runs

A team file or a saved form is turned down if a number isn't whole or is out of range, if the base
isn't first, if two sections have the same id or letter, or if a section is both there and removed.
Nothing can show that a signature in a file was really given.

## What's only tested

- All that the page shows and does: the fields, the drawings, saving, Undo, two tabs at once and the
  team file. The tests compare these with answers worked out by hand. The packet's setups, limits,
  pieces, order of ports and stamp are also compared with a plain model, on generated forms with and
  without pairing rules.
- In the packet, the names, a piece's size, mounts and shared parts, the order of pieces and
  circuits, and that the smallest setup is the one to measure in a tie.
- That a setup's code spells its letters, which the proofs take as given. All 256 are tried.
- The wording of reasons and of a merge's notes, and that Sign is off while a section has a blank.
  That a section's offer shows every difference is tried on generated copies, field by field.
- That finishing an entry doesn't move Sign, for names of many lengths at four widths.
- Reading a typed number, its notice, and that Sign signs nothing as one is turned down. Every
  number's field is tried, with a click, a double click and a tap.
- That over any run of edits and merges, each signature is one that a student gave to those facts or
  limits, and that among three students the latest change or removal wins. The runs are generated.
- High contrast, light and dark, by [a script](test/high_contrast.mjs) that has Chromium emulate it.
- That a form or a file from before removals and signed rulebooks opens with the same legal setups,
  and one from before pairing rules with the same signatures and stamp too.

The layout on paper was only looked at, and getting the form back after a crash was only tried by
hand. Nothing can check that the numbers match the real robot.

## The code

site/src/rules has the rules, with no vars or views. There legality.stet, reasons.stet and
promises.stet are only for the prover. Above it, form.stet, bench.stet and team_file.stet hold the
state, and words.stet, changes.stet, drawing.stet and packet.stet work out what to show.
site/src/views draws it.

It uses Stet's look, data_table, undo, uploads, icons, avatar, dialog, toasts, menus, tooltips,
shortcuts and combobox. These parts might have fitted, and were left.

- **tabs:** the screens are links, so that Back works and a section has an address.
- **data_table's grid,** for the circuits: a section has a few, and plain fields with their own
  labels are easier to fill in on a phone than a cell cursor is.
- **MultiSelect,** for shared parts and pairing rules: there are few, and checkboxes show them all
  with their weights or letters.
- **Stet's own number fields:** they say only "This isn't valid", and don't tell the page that
  they've turned an entry down, which Sign has to know.
- **sortable, panes and zoomable:** attachments go by their letters, and the drawing scales to fit.
