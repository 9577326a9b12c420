// Who is filling in a section or the rulebook, and whether they've signed it.
import avatar { Avatar }
import text_search
import widgets/combobox
import ../form
import ../rules/signoff { Progress }
import ./sign_press { SignButtons }

// Before you draw anything above this, read the rule in sign_press.stet.
pub view Signature(
  owner: Str,
  progress: Progress,
  subject: Str,
  source: Str,
  saved_name: Str? = none,
  on.assign: Text,
  on.sign: Bool,
) {
  <div class="signature" data-progress={progress.name}>
    <OwnerField owner={owner} on.assign={on.assign(value)}/>
    <SignButtons progress={progress} saved_name={saved_name} on.sign={on.sign(value)}/>
    <p id="progress" role="status" tabindex="-1">
      match progress {
        :unassigned => "Put your name here to take {subject}."
        :unfinished => "Fill in the blanks, and then sign."
        :unsigned => "Sign when you've checked it against {source}."
        :signed => "Signed. Any change takes the signature off."
      }
    </p>
  </div>
}

view OwnerField(owner: Str, on.assign: Text) {
  var typed: Text? = none
  live matches = form.robot.students().filter(name => text_search.contains(name, @typed else ""))

  fn finish(name: Str) {
    @typed = none
    on.assign(name.trim())
  }

  <div class="owner">
    <label for="owner">"Student"</label>
    <combobox.Combobox
      id="owner"
      text={@typed else owner}
      options={@matches}
      on.input={@typed = value}
      on.pick={finish(value)}
      on.change={finish(copy (@typed else return))}
      on.blur={finish(copy (@typed else return))}
    >
      view row(name) {
        <span class="row"><Avatar name={name} aria-hidden="true"/>{name}</span>
      }
    </combobox.Combobox>
  </div>
}

pub view ProgressLabel(progress: Progress) {
  <span class="status {progress.tone}">{progress.label}</span>
}
