// The field for a number. Stet's own says only "This isn't valid" of an entry that it turns down,
// and doesn't tell the page.
import browser
import unicode
import widgets/toasts
import ../rules/rulebook { Limit }
import ../rules/section { Amps, Grams, Millimeters, Port, most_ports }

pub table Kind | phrase: Str         | least: Int | most: Int  | may_be_blank: Bool {
  grams        | "whole grams"       | 0          | 1_000_000  | true
  millimeters  | "whole millimeters" | 0          | 10_000     | true
  amps         | "whole amps"        | 1          | 500        | true
  ports        | "a whole number"    | 1          | most_ports | false
  limit        | "a whole number"    | 0          | 1_000_000  | false
}

fn Kind.takes(self, number: Int) -> Bool {
  // A field takes just what the form can hold.
  claim result == match self {
    :grams => Grams.of(number) is not none
    :millimeters => Millimeters.of(number) is not none
    :amps => Amps.of(number) is not none
    :ports => Port.of(number) is not none
    :limit => Limit.of(number) is not none
  }

  @least <= number <= @most
}

// An entry that's turned down stays in the field until that's left, and sign_press.stet looks for
// its aria-invalid.
pub view NumberInput(label: Str, kind: Kind, number: Int?, on.change: Int?) {
  var typed: Text? = none
  var is_wrong = false

  fn take_in(text: Str) {
    @typed = text
    @is_wrong = if text.is_blank() {
      not kind.may_be_blank
    } else {
      whole_number(text) is not some(entry) or not kind.takes(entry)
    }
  }

  fn finish() {
    if @is_wrong { return }
    entry = whole_number(@typed else return)
    @typed = none
    on.change(entry)
  }

  fn explain() {
    if not @is_wrong { return }
    range = "from {kind.least.with_commas()} to {kind.most.with_commas()}"
    toasts.show(
      "{label} takes {kind.phrase} {range}, so it wasn't changed.",
      kind: :warning,
      duration: 10s,
    )
  }

  fn leave() {
    finish()
    explain()
    @typed = none
    @is_wrong = false
  }

  <input
    inputmode="numeric"
    aria-label={label}
    aria-invalid={@is_wrong}
    value={@typed else number.map(it => "{it}") else ""}
    on.input={take_in(value)}
    on.change={finish()}
    on.keydown.enter={explain()}
    on.blur={leave()}
  />
}

// Reads digits in any script. It takes commas only where the reader's language would put them,
// since 2,700 is a fraction in many.
fn whole_number(text: Str) -> Int? {
  entry = unicode.trim(text)
  var digits = ""
  for c in (entry.strip_prefix("+") else entry).chars {
    if c != ',' { digits += "{try unicode.digit_value(c)}" }
  }

  number = try digits.to_int()
  if not entry.has(',') { return number }

  // A browser may have a language tag that it can't format for.
  format = NumberFormat(navigator.language) catch _ { return none }
  if entry == format.format(number) { number } else { none }
}
