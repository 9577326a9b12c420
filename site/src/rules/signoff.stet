// Who has a section or the rulebook, whether they've signed it, and when it last changed.

pub data Signoff { owner: Text = "", is_signed: Bool = false, changed_at: Moment? = none }

// Any change takes the signature off.
pub fn Signoff.mark_changed(edit self, now: Moment) {
  @is_signed = false
  @changed_at = time_after(@changed_at, now)
}

// A new student has to sign for themselves.
pub fn Signoff.assign(edit self, owner: Str, now: Moment) {
  if @owner == owner { return }
  @owner = owner
  @mark_changed(now)
}

// With no student, there's nobody to sign.
pub fn Signoff.set_signed(edit self, is_signed: Bool, now: Moment) {
  if is_signed and @owner.is_blank() { return }
  @is_signed = is_signed
  @changed_at = time_after(@changed_at, now)
}

pub table Progress | label: Str        | tone: Literal {
  unassigned       | "Needs a student" | "muted"
  unfinished       | "Has blanks"      | "warning"
  unsigned         | "Ready to sign"   | "primary"
  signed           | "Signed"          | "success"
}

// This knows nothing of a section's blanks, which progress_of adds.
pub fn Signoff.progress(self) -> Progress {
  claim (result == :signed) == (@is_signed and not @owner.is_blank())

  if @owner.is_blank() { return :unassigned }
  if @is_signed { :signed } else { :unsigned }
}

// The time to record for a change that's made now. The last one may have been made on a computer
// whose clock is ahead of this one, and a merge must still see this change as the later.
pub fn time_after(last_change: Moment?, now: Moment) -> Moment {
  claim if last_change is some(last) and last >= now { result == last + 1ms } else { result == now }

  last = last_change else return now
  if now > last { now } else { last + 1ms }
}

pub fn is_later(a: Moment?, b: Moment?) -> Bool {
  a is some(first) and (b is not some(second) or first > second)
}

// The rest of this file is what the claims about the form's edits ask of those three changes.

pub spec fn after_change(before: Signoff, now: Moment) -> Signoff {
  Signoff { ..before, is_signed: false, changed_at: time_after(before.changed_at, now) }
}

pub spec fn after_assigning(before: Signoff, owner: Str, now: Moment) -> Signoff {
  if before.owner == owner { before } else { Signoff { ..after_change(before, now), owner } }
}

pub spec fn after_signing(before: Signoff, is_signed: Bool, now: Moment) -> Signoff {
  if is_signed and before.owner.is_blank() { return before }
  Signoff { ..before, is_signed, changed_at: time_after(before.changed_at, now) }
}
