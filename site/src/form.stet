// The team's form, which is saved in the browser, and what the inspection makes of it.
import page
import storage
import extra/undo
import ./rules/robot { Frame, Robot }
import ./rules/sample { sample_robot }
import ./rules/section { Facts, Role, Section }
import ./rules/survey { survey }

var history = undo.History<Robot>.new(max_steps: 200)

// Undo would erase another tab's work, so the history ends when that tab saves.
live store = storage.slot("robot", sample_robot(), on.outside_change: @history.clear())

pub live robot = @store.value
pub live results = survey(@robot)
pub live is_unreadable = @store.is_unreadable
pub live can_undo = @history.can_undo()
pub live can_redo = @history.can_redo()

// Every change goes through here, so that each is saved and can be undone.
pub fn change<R: Owned>(make_change: pure fn(edit Robot) -> R) -> ignorable R {
  before = copy @robot
  outcome = @store.change(make_change)
  if @robot != before { @history.record(before) }
  outcome
}

pub fn step_back() {
  var shown = copy @robot
  if @history.undo(edit shown) { @store.set(shown) }
}

pub fn step_forward() {
  var shown = copy @robot
  if @history.redo(edit shown) { @store.set(shown) }
}

// Returns the new section's id, which is random so that it can't match a teammate's.
pub fn add(role: Role) -> Text {
  section = Section { id: page.uuid(), role, changed_at: Clock.now() }
  change(it => it.add(section))
  section.id
}

pub fn remove(id: Str) {
  now = Clock.now()
  change(it => it.remove(id, now))
}

pub fn describe(id: Str, revise: pure fn(edit Facts)) {
  now = Clock.now()
  change(it => {
    var facts = copy (it.section(id)?.facts else return)
    revise(edit facts)
    it.describe(id, facts, now)
  })
}

pub fn reframe(revise: pure fn(edit Frame)) {
  now = Clock.now()
  change(it => {
    var frame = copy it.frame
    revise(edit frame)
    it.set_frame(frame, now)
  })
}

pub fn assign(id: Str, owner: Str) {
  now = Clock.now()
  change(it => it.assign(id, owner, now))
}

pub fn set_signed(id: Str, is_signed: Bool) {
  now = Clock.now()
  change(it => it.set_signed(id, is_signed, now))
}
