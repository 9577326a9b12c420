// Fields that several parts of the form use. Each reports its entry once that's finished, so a
// half-typed number is never inspected, and an entry is one step to undo.
import browser
import ../rules/section { Millimeters }
import ./number_input { NumberInput }

// A field isn't told that it's been left when Back or a reload takes it away, and its entry would
// be lost. So this leaves it first.
pub fn finish_entries_on_leaving() {
  window.on_pagehide(_ => finish_entry())

  // By the time of a popstate, the router has already drawn the next screen.
  if window.supports("navigation") {
    window.navigation.on_navigate(event => if event.navigation_type == :traverse { finish_entry() })
  }
}

fn finish_entry() {
  if document.active_element?.as<HTMLInputElement>() is some(field) { field.blur() }
}

pub view TextField(label: Str, text: Str, on.change: Text, ...input) {
  <label>
    {label}
    <input autocomplete="off" value={text} on.change={on.change(value.trim())} .../>
  </label>
}

// Wraps a number's field with its name and its unit.
pub view WithUnit(label: Str, unit: Str, hint: Str = "", children: view(), ...label) {
  <label ...>
    {label}
    <span class="input">children() <span aria-hidden="true">{unit}</span></span>
    if not hint.is_empty() { <small>{hint}</small> }
  </label>
}

pub view DistanceField(
  label: Str,
  distance: Millimeters?,
  hint: Str = "",
  on.change: Millimeters?,
  ...WithUnit,
) {
  <WithUnit label={label} unit="mm" hint={hint} ...>
    <NumberInput label={label} kind={:millimeters} number={distance} on.change={on.change(value)}/>
  </WithUnit>
}

// Puts an item in a list or takes it out, as its checkbox is ticked or cleared.
pub fn set_member<T: Equal + Copy + Owned>(edit items: List<T>, item: T, is_member: Bool) {
  items.retain(other => other != item)
  if is_member { items.push(item) }
}
