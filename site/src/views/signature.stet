// Who is filling in a section or the rulebook, and whether they've signed it.
import avatar { Avatar }
import text_search
import widgets/combobox
import ../form
import ../rules/signoff { Progress }
import ./number_input { is_typing_wrong_number }

pub view Signature(
  owner: Str,
  progress: Progress,
  subject: Str,
  source: Str,
  has_new_name: Bool = false,
  on.assign: Text,
  on.sign: Bool,
) {
  // By the time of a click, a number that's turned down has gone from its field.
  var began_on_wrong_number = false

  // A name that's still being typed will take the signature off, so there's something to sign.
  live can_sign = progress == :unsigned or (progress == :signed and has_new_name)

  // The rest of a double click would sign what its first half didn't.
  fn sign(click_count: Int) {
    is_refused = @began_on_wrong_number or is_typing_wrong_number() or click_count > 1
    @began_on_wrong_number = false
    if is_refused { Window.focus("progress") } else { set_signed(true) }
  }

  // The button that was pressed is then disabled, and can't keep the focus.
  fn set_signed(is_signed: Bool) {
    on.sign(is_signed)
    Window.focus("progress")
  }

  <div class="signature" data-progress={progress.name}>
    <OwnerField owner={owner} on.assign={on.assign(value)}/>
    // Pressing a button finishes the entry that's being typed, which takes the signature off. One
    // button for both would turn from Unsign to Sign in the middle of that press.
    <div class="buttons">
      <button disabled={progress != :signed} on.click={set_signed(false)}>"Unsign"</button>
      <button
        class.primary={@can_sign}
        disabled={not @can_sign}
        on.mousedown={@began_on_wrong_number = is_typing_wrong_number()}
        on.click={sign(event.click_count)}
      >
        "Sign"
      </button>
    </div>
    <p id="progress" role="status" tabindex="-1">
      match progress {
        :unassigned => "Put your name here to take {subject}."
        :unfinished => "Fill in the blanks, and then sign."
        :unsigned => "Sign when you've checked it against {source}."
        :signed => "Signed. Any change takes the signature off."
      }
    </p>
  </div>
}

view OwnerField(owner: Str, on.assign: Text) {
  var typed: Text? = none
  live matches = form.robot.students().filter(name => text_search.contains(name, @typed else ""))

  fn finish(name: Str) {
    @typed = none
    on.assign(name.trim())
  }

  <div class="owner">
    <label for="owner">"Student"</label>
    <combobox.Combobox
      id="owner"
      text={@typed else owner}
      options={@matches}
      on.input={@typed = value}
      on.pick={finish(value)}
      on.change={finish(copy (@typed else return))}
      on.blur={finish(copy (@typed else return))}
    >
      view row(name) {
        <span class="row"><Avatar name={name} aria-hidden="true"/>{name}</span>
      }
    </combobox.Combobox>
  </div>
}

pub view ProgressLabel(progress: Progress) {
  <span class="status {progress.tone}">{progress.label}</span>
}
