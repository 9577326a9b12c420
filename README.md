# Robot Inspection Packet

An inspection form for a robotics team whose robot has attachments that are swapped between
matches. It checks every combination of up to eight attachments against limits on weight, size,
motors and wiring, shows the smallest combinations that fail, and prints a packet of the setups that
the team may use. It runs in the browser, with no server, and opens on a sample robot.

- **Sections** has a section for the base, each attachment and each shared part. A student takes
  one, fills it in and signs it. Students on different computers pass the team file around, and
  merge it a section at a time.
- **Rulebook** has the limits. They begin as a made-up sample, and are no real competition's.
- **Setups** has the smallest failures, a map of every combination, and a bench that draws any one.
- **Packet** is what you print for the inspector.

It's written in Stet, whose pages are experimental, and has only been tried in Chromium.

    stet run --watch    # serves it at http://127.0.0.1:8080
    stet test           # runs the tests, some of them in Chromium
    stet prove          # proves the claims
    stet release        # writes the site to site/dist, to be served at the top of a site

## Open questions about the brief

- **Which combinations are "permitted"?** All are checked. The rulebook limits how many attachments
  may be on at once, and a combination with more is shown as failing that limit.
- **Do two attachments share a port if they need the same powered part?** Here they don't. A shared
  part has its own mounts and ports, and nothing else in the setup may use those.
- **Is size measured stowed or extended?** Everything is fully extended at once, which is the
  strictest reading. Whether two arms would hit each other isn't checked.

## The rules that it keeps

A setup is the base, some attachments, and one of each shared part that those need. It's legal only
if all of these hold, and [legality.stet](site/src/rules/legality.stet) says them exactly.

- None of its pieces has a blank weight, height, port, wire or breaker. The frame has a size, each
  attachment has a mount, and each shared part that's needed is in the form. Only attachments may
  need one.
- No two pieces share a mount, and no two circuits share a power port. The base has them all.
- No breaker is too large for its wire.
- Its weight, length, width, height, reach, motors, breaker total and number of attachments are each
  at most the limit. Weights are whole grams, and anything else is turned down.

You may also notice these.

- A reach that's left empty is 0.
- Changing a section, or its student, takes its signature off. Signatures don't decide what's legal,
  but the packet is stamped Draft until every section is signed. Anyone can sign under any name.
- A merge ticks the sections that the file changed later, going by each computer's clock. But a
  change always counts as later than the copy that it was made to, even if the clock is behind. The
  team's details are ticked only if yours are blank, and the rulebook only if yours is the sample.
- A merge never removes a section, so one that you've removed is offered again.
- The form is saved in this browser only. Undo goes back 200 steps, until a reload or until another
  tab saves.

## What's proved

These hold for every form and every rulebook, whenever the calculation finishes. The claims are in
[site/src/rules](site/src/rules), and the last three are in promises.stet there.

- The list of legal setups has every combination that's legal as a whole, and no other.
- The smallest failures are exactly the failing setups in which every smaller setup is legal.
- A setup's eight measurements are what legality.stet defines them to be.
- Editing a section's facts or its student, or the frame, never leaves the old signature on it.
  Taking one section from a teammate's file leaves the other sections as they were.
- No legal setup has two attachments on one mount or on one power port.
- A shared part is in a setup once if it's needed there, and otherwise not at all. A setup's weight
  is the sum of its pieces' whole grams.
- Taking attachments off a legal setup leaves it legal, and a setup is legal just when it has none
  of the smallest failures in it.

## What's only tested

- All that the page shows and does: the fields, the drawings, the packet's tables and its Draft
  stamp, saving, Undo and the team file. The tests compare these with answers worked out by hand.
- That each limit is looked up under the right name, since the proofs use the same lookup.
- The reasons that are given for a failure. What's proved is that there's a reason just when the
  setup fails.
- That each setup is listed once and in order, and which one comes closest to each limit.
- Which parts a merge offers and ticks, and what removing a section does to the others.

The layout on paper was only looked at. Nothing can check that the numbers match the real robot.

## The code

site/src/rules has the rules, with no vars or views. Above it, form.stet, bench.stet and
team_file.stet hold the state, and words.stet, drawing.stet and packet.stet work out what to show.
site/src/views draws it.

It uses Stet's look, data_table, undo, uploads, icons, avatar, dialog, toasts, menus, tooltips,
shortcuts and combobox. These parts might have fitted, and were left.

- **tabs:** the screens are links, so that Back works and a section has an address.
- **data_table's grid,** for the circuits: a section has a few, and plain fields with their own
  labels are easier to fill in on a phone than a cell cursor is.
- **MultiSelect,** for shared parts: there are few, and checkboxes show them all with their weights.
- **sortable, panes and zoomable:** attachments go by their letters, and the drawing scales to fit.
