// The part of an attachment's section that says which shared parts it relies on.
import ../form
import ../rules/section { Section }
import ../words
import ./entry_box { EntryBox }

pub view Needs(section: Section) {
  live parts = form.robot.shared_parts()
  live lost = section.facts.ids(:needs).filter(id => not @parts.any(part => part.id == id))

  <fieldset>
    <legend>"Shared parts that it needs"</legend>
    if @parts.is_empty() {
      <p class="muted">
        "There are none yet. Add one for anything that several attachments use, such as a compressor."
      </p>
    }
    for part in @parts {
      <label>
        <EntryBox section={section} listing={:needs} named_id={part.id}/>
        "{part.title()} ({words.weight_of(part)})"
      </label>
    }
    for i, id in @lost key (i, id) {
      <label class="danger">
        <EntryBox section={section} listing={:needs} named_id={id}/>
        "A part that isn't in this form"
      </label>
    }
  </fieldset>
}
