// The part of an attachment's section that says what it may be combined with.
import ../form
import ../rules/pairing { stated_rules }
import ../rules/section { Pairing, Quorum, Section }
import ./entries { set_member }
import ./tags { PieceTag, RuleList }

data Tick { id: Text, is_on: Bool }

pub view PairingRules(section: Section) {
  live naming_it = stated_rules(form.robot)
    .filter(it => it.section.id != section.id and it.others().has(section.id))
  (id, pairing) = (section.id, section.facts.pairing)

  <fieldset class="pairing">
    <legend>"Pairing rules"</legend>
    <label>
      <input
        type="checkbox"
        checked={pairing.is_always_fitted}
        on.change={revise(id, it => it.is_always_fitted = checked)}
      />
      "Always fitted"
    </label>
    <div class="lists">
      <Others
        label="Only with"
        own_id={id}
        ticked={pairing.only_with}
        on.tick={revise(id, it => set_member(edit it.only_with, value.id, value.is_on))}
      >
        <select
          aria-label="How many of those it needs"
          value={pairing.quorum}
          on.change={revise(id, it => it.quorum = value)}
        >
          for quorum in Quorum.all { <option value={quorum.name}>{quorum.label}</option> }
        </select>
      </Others>
      <Others
        label="Never with"
        own_id={id}
        ticked={pairing.never_with}
        on.tick={revise(id, it => set_member(edit it.never_with, value.id, value.is_on))}
      />
    </div>
    if not @naming_it.is_empty() {
      <div>
        <h2>"Other sections' rules that name it"</h2>
        <RuleList robot={form.robot} rules={@naming_it}/>
      </div>
    }
  </fieldset>
}

view Others(label: Str, own_id: Str, ticked: [Text], on.tick: Tick, children: view()) {
  // A file that was edited by hand can have an attachment name itself, and that can be unticked.
  live choices = form.robot.attachments().filter(it => it.id != own_id or ticked.has(it.id))

  <fieldset>
    <legend>{label}</legend>
    if @choices.is_empty() { <p class="muted">"There's no other attachment yet."</p> }
    for other in @choices {
      <label>
        <input
          type="checkbox"
          aria-label="{label} {other.title()}"
          checked={ticked.has(other.id)}
          on.change={on.tick(Tick { id: other.id, is_on: checked })}
        />
        <span class="named"><PieceTag role={other.role}/>{other.title()}</span>
      </label>
    }
    for id in form.robot.missing_attachments(ticked) {
      <label class="danger">
        <input
          type="checkbox"
          aria-label="{label} a missing attachment"
          checked={true}
          on.change={on.tick(Tick { id, is_on: false })}
        />
        "A missing attachment, which isn't in this form"
      </label>
    }
    children()
  </fieldset>
}

fn revise(id: Str, change: pure fn(edit Pairing)) {
  form.describe(id, it => change(edit it.pairing))
}
