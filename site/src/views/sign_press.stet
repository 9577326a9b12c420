// A press on Sign signs just what the student sees, even while an entry is still being typed.
//
// That takes care, because a press has two halves. As the pointer goes down the field is left, so
// its entry is saved and the page is drawn again. The click comes only as the pointer goes up, and
// goes to whatever is under it then. So three things have to hold.
//
// 1. Finishing an entry never moves Sign. Whatever an entry can change belongs below the Signature,
//    as NamesakeWarning is. If it has to be above, then either it follows the typing, as a title
//    does by title_as_typed, or it's drawn in a KeptRoom.
// 2. Sign is on before the press, and stays the same button through it.
// 3. If the entry is turned down, the press signs nothing.
//
// signature.tests tries these from every field that's typed in, and fails if a new one is left out.
import page
import ../form
import ../rules/section { Facts, Section }
import ../rules/signoff { Progress }
import ./entries { TextField }

// The open section's name, while it's being typed.
var typed_name: Text? = none

pub view NameField(section: Section) {
  fn finish(name: Str) {
    @typed_name = none
    form.describe(section.id, it => it.name = name)
  }

  <TextField
    label="Name"
    text={@typed_name else section.facts.name}
    autofocus={section.facts.name.is_empty()}
    on.mount={@typed_name = none}
    on.input={@typed_name = value}
    on.change={finish(value)}
    on.blur={@typed_name = none}
  />
}

// A title that waited for the name to be saved might wrap anew in the middle of a press.
pub fn title_as_typed(open: Section) -> Text {
  Section { ..open, facts: Facts { name: @typed_name else open.facts.name } }.title()
}

// For something that an entry can end. It then leaves its room blank, until its key changes.
pub view KeptRoom(is_shown: Bool, children: view(), ...div) {
  var has_room = is_shown

  if is_shown or @has_room {
    <div style.visibility={if is_shown { "visible" } else { "hidden" }} ...>
      children()
    </div>
  }
}

// `saved_name` is the name of the section that these sign. The rulebook has none.
pub view SignButtons(progress: Progress, saved_name: Str?, on.sign: Bool) {
  // By the time of a click, a number that's turned down has gone from its field.
  var began_on_wrong_number = false

  // A new name will take the signature off, so there's something to sign.
  live is_being_renamed =
    saved_name is some(saved) and @typed_name is some(typed) and typed.trim() != saved
  live can_sign = progress == :unsigned or (progress == :signed and @is_being_renamed)

  // The rest of a double click would sign what its first half didn't.
  fn sign(click_count: Int) {
    is_refused = @began_on_wrong_number or is_typing_wrong_number() or click_count > 1
    @began_on_wrong_number = false
    if is_refused { Window.focus("progress") } else { set_signed(true) }
  }

  // The button that was pressed is then disabled, and can't keep the focus.
  fn set_signed(is_signed: Bool) {
    on.sign(is_signed)
    Window.focus("progress")
  }

  // One button for both would turn from Unsign to Sign as an entry took the signature off.
  <div class="buttons">
    <button disabled={progress != :signed} on.click={set_signed(false)}>"Unsign"</button>
    <button
      class.primary={@can_sign}
      disabled={not @can_sign}
      on.mousedown={@began_on_wrong_number = is_typing_wrong_number()}
      on.click={sign(event.click_count)}
    >
      "Sign"
    </button>
  </div>
}

// NumberInput marks its field while what's typed there would be turned down.
fn is_typing_wrong_number() -> Bool { page.exists("input[aria-invalid=true]") }
