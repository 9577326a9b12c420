// The field for the open section's name. Its titles follow the typing, since one that wrapped anew
// as the field was left would move Sign in the middle of a press.
import ../form
import ../rules/section { Facts, Section }
import ./entries { TextField }

var typed: Text? = none

pub fn title_as_typed(open: Section) -> Text {
  Section { ..open, facts: Facts { name: @typed else open.facts.name } }.title()
}

pub fn is_being_renamed(open: Section) -> Bool {
  @typed is some(name) and name.trim() != open.facts.name
}

pub view NameField(section: Section) {
  fn finish(name: Str) {
    @typed = none
    form.describe(section.id, it => it.name = name)
  }

  <TextField
    label="Name"
    text={@typed else section.facts.name}
    autofocus={section.facts.name.is_empty()}
    on.mount={@typed = none}
    on.input={@typed = value}
    on.change={finish(value)}
    on.blur={@typed = none}
  />
}
