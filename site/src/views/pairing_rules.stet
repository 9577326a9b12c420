// The part of an attachment's section that says what it may be combined with.
import ../form
import ../rules/pairing { stated_rules }
import ../rules/section { Listing, Quorum, Section }
import ./entry_box { EntryBox }
import ./tags { PieceTag, RuleList }

pub view PairingRules(section: Section) {
  live naming_it = stated_rules(form.robot)
    .filter(it => it.section.id != section.id and it.others().has(section.id))
  (id, pairing) = (section.id, section.facts.pairing)

  <fieldset class="pairing">
    <legend>"Pairing rules"</legend>
    <label>
      <input
        type="checkbox"
        checked={pairing.is_always_fitted}
        on.change={form.describe(id, it => it.pairing.is_always_fitted = checked)}
      />
      "Always fitted"
    </label>
    <div class="lists">
      <Others section={section} listing={:only_with}>
        <select
          aria-label="How many of those it needs"
          value={pairing.quorum}
          on.change={form.describe(id, it => it.pairing.quorum = value)}
        >
          for quorum in Quorum.all { <option value={quorum.name}>{quorum.label}</option> }
        </select>
      </Others>
      <Others section={section} listing={:never_with}/>
    </div>
    if not @naming_it.is_empty() {
      <div>
        <h2>"Other sections' rules that name it"</h2>
        <RuleList robot={form.robot} rules={@naming_it}/>
      </div>
    }
  </fieldset>
}

view Others(section: Section, listing: Listing, children: view()) {
  live ticked = section.facts.ids(listing)

  // A file that was edited by hand can have an attachment name itself, and that can be unticked.
  live choices = form.robot.attachments().filter(it => it.id != section.id or @ticked.has(it.id))

  <fieldset>
    <legend>{listing.label}</legend>
    if @choices.is_empty() { <p class="muted">"There's no other attachment yet."</p> }
    for other in @choices {
      <label>
        <EntryBox
          section={section}
          listing={listing}
          named_id={other.id}
          aria-label="{listing.label} {other.title()}"
        />
        <span class="named"><PieceTag role={other.role}/>{other.title()}</span>
      </label>
    }
    for id in form.robot.missing_attachments(@ticked) {
      <label class="danger">
        <EntryBox
          section={section}
          listing={listing}
          named_id={id}
          aria-label="{listing.label} a missing attachment"
        />
        "A missing attachment, which isn't in this form"
      </label>
    }
    children()
  </fieldset>
}
