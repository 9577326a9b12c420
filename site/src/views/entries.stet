// Fields that several parts of the form use. Each reports its entry once that's finished, so a
// half-typed number is never inspected, and an entry is one step to undo.
import ../rules/section { Millimeters }

pub view TextField(label: Str, text: Str, on.change: Text, ...input) {
  <label>
    {label}
    <input autocomplete="off" value={text} on.change={on.change(value.trim())} .../>
  </label>
}

// Wraps a number's field with its name and its unit.
pub view WithUnit(label: Str, unit: Str, hint: Str = "", children: view(), ...label) {
  <label ...>
    {label}
    <span class="input">children() <span aria-hidden="true">{unit}</span></span>
    if not hint.is_empty() { <small>{hint}</small> }
  </label>
}

pub view DistanceField(
  label: Str,
  distance: Millimeters?,
  hint: Str = "",
  on.change: Millimeters?,
  ...WithUnit,
) {
  <WithUnit label={label} unit="mm" hint={hint} ...>
    <input inputmode="numeric" aria-label={label} value={distance} on.change={on.change(value)}/>
  </WithUnit>
}

// Puts an item in a list or takes it out, as its checkbox is ticked or cleared.
pub fn set_member<T: Equal + Copy + Owned>(edit items: List<T>, item: T, is_member: Bool) {
  items.retain(other => other != item)
  if is_member { items.push(item) }
}
