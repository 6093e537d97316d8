// The field for an amount or a price.
import browser
import unicode
import ./layout { Field }

// Left to itself, a field would also read "+5", "1e3" and "4,500", the last as thousands. So pass
// its draft's text as `typed`, and that stops the form unless it's plain.
pub view MoneyField(label: Str, typed: Str, ...input) {
  var allows_comma = writes_decimal_comma()

  <Field
    label={label}
    inputmode="decimal"
    autocomplete="off"
    form-problem={problem_with(typed, @allows_comma)}
    ...
  />
}

// `locale.decimal_mark` goes by the page's language, which is always English.
fn writes_decimal_comma() -> Bool {
  // This fails if the browser's language is malformed, as "en-US@posix" is.
  numbers = NumberFormat(navigator.language) catch _ { return false }
  numbers.format(1.5).has(',')
}

// The draft's own type judges the range, a blank and a mark with no digits.
fn problem_with(typed: Str, allows_comma: Bool) -> Text? {
  text = unicode.trim(typed)
  (whole, after_mark) = text.cut(if allows_comma and text.has(',') { ',' } else { '.' })
  decimals = after_mark else ""
  if is_digits(whole) and is_digits(decimals) and decimals.size <= 2 { return none }
  example = if allows_comma { "4,50" } else { "4.50" }
  "Enter a plain number such as {example}, with at most 2 decimal places."
}

fn is_digits(text: Str) -> Bool { text.bytes.all(byte => byte is '0'..='9') }
