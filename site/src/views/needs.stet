// The part of an attachment's section that says which shared parts it relies on.
import ../form
import ../rules/section { Section }
import ../words
import ./entries { set_member }

pub view Needs(section: Section) {
  live parts = form.robot.shared_parts()
  live lost = section.facts.needs.filter(id => not @parts.any(part => part.id == id))

  <fieldset>
    <legend>"Shared parts that it needs"</legend>
    if @parts.is_empty() {
      <p class="muted">
        "There are none yet. Add one for anything that several attachments use, such as a compressor."
      </p>
    }
    for part in @parts {
      <label>
        <input
          type="checkbox"
          checked={section.facts.needs.has(part.id)}
          on.change={set_need(section.id, part.id, checked)}
        />
        "{part.title()} ({words.weight_of(part)})"
      </label>
    }
    for i, id in @lost key (i, id) {
      <label class="danger">
        <input type="checkbox" checked={true} on.change={set_need(section.id, id, false)}/>
        "A part that isn't in this form"
      </label>
    }
  </fieldset>
}

fn set_need(id: Str, part_id: Str, is_needed: Bool) {
  form.describe(id, it => set_member(edit it.needs, Text(part_id), is_needed))
}
