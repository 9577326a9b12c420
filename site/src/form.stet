// The team's form, which is saved in the browser, and what the inspection makes of it.
import format { Flat }
import page
import storage
import extra/undo
import ./rules/pairing
import ./rules/robot { Frame, Robot, Team }
import ./rules/rulebook { Rulebook }
import ./rules/sample { sample_robot }
import ./rules/section { Facts, Role, Section }
import ./rules/signoff { Signoff }
import ./rules/survey { survey }

// A form that Undo or Redo can bring back, and how many downloads there had been when it was left.
data Version { robot: Robot, downloads: Int, replacements: Int }

var history = undo.History<Version>.new(max_steps: 200)

// This tells Undo and Redo when a step replaced the whole form.
var replacements = 0

// This is saved so that another tab's downloads count too.
live downloads = storage.slot("downloads", 0, shows_notice: false)

// Earlier builds saved the form here, where a crash can take the last minute's work. It's only
// read.
live earlier_store = storage.slot("robot", sample_robot())

// Undo would erase another tab's work, so the history ends when that tab saves.
live store =
  storage.slot("robot", @earlier_store.value, area: :unsent, on.outside_change: @history.clear())

pub live robot = @store.value
pub live results = survey(@robot)
pub live shut_out = pairing.shut_out(@robot)

pub live is_unreadable =
  @store.is_unreadable or (@store.found is none and @earlier_store.is_unreadable)

pub fn unreadable_text() -> Text? {
  if @store.is_unreadable { Storage.get(:unsent, "robot") } else { Storage.get(:local, "robot") }
}

pub live can_undo = @history.can_undo()
pub live can_redo = @history.can_redo()

// Every change goes through here, so that each is given the time, is saved and can be undone.
pub fn change<R: Owned>(make_change: pure fn(edit Robot, Moment) -> R) -> ignorable R {
  (before, now) = (shown_version(), Clock.now())
  outcome = @store.change(it => make_change(edit it, now))
  if @robot != before.robot { @history.record(before) }
  outcome
}

pub fn replace_with(other: Robot) {
  if other == @robot { return }
  change((it, _) => it = other)
  @replacements += 1
}

pub fn step_back() {
  var version = shown_version()
  if @history.undo(edit version) { bring_back(version) }
}

pub fn step_forward() {
  var version = shown_version()
  if @history.redo(edit version) { bring_back(version) }
}

pub fn count_download() { @downloads.change(it => it += 1) }

fn shown_version() -> Version {
  Version { robot: @robot, downloads: @downloads.value, replacements: @replacements }
}

// A slip that nobody else has seen leaves no trace, so it can't outrank a teammate's work in a
// merge. Once it's in a file, taking it back has to outrank that file.
fn bring_back(version: Version) {
  if version.downloads == @downloads.value {
    @store.set(version.robot)
  } else {
    (now, is_replacement) = (Clock.now(), version.replacements != @replacements)
    @store.change(it => it.revert_to(version.robot, now, is_replacement: is_replacement))
  }

  @replacements = version.replacements
}

// Returns the new section's id, which is random so that it can't match a teammate's.
pub fn add(role: Role) -> Text {
  id = page.uuid()
  change((it, now) => it.add(Section { id, role, signoff: Flat(Signoff { changed_at: now }) }))
  id
}

pub fn describe(id: Str, revise: pure fn(edit Facts)) {
  change((it, now) => it.revise(id, now, revise))
}

pub fn reframe(revise: pure fn(edit Frame)) {
  change((it, now) => {
    var frame = copy it.frame
    revise(edit frame)
    it.set_frame(frame, now)
  })
}

pub fn set_limits(revise: pure fn(edit Rulebook)) {
  change((it, now) => {
    var rulebook = copy it.rulebook
    revise(edit rulebook)
    it.set_rulebook(rulebook, now)
  })
}

pub fn set_team(revise: pure fn(edit Team)) { change((it, _) => revise(edit it.team)) }
