// The checkbox for one entry in any of a section's three lists.
import ../form
import ../rules/section { Entry, Listing, Section }
import ./entries { set_member }

pub view EntryBox(section: Section, listing: Listing, named_id: Text, ...input) {
  <input
    type="checkbox"
    checked={section.facts.has(Entry { listing, id: named_id })}
    on.change={form.describe(section.id, it => set_member(edit it.ids(listing), named_id, checked))}
    ...
  />
}
