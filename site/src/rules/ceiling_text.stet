// How a ceiling is written and read, as a percent with no sign after it.
import unicode
import ./fit { Ceiling }

// Its units are tenths of a percent, as a Ceiling's are.
type Percent = Decimal(1)

pub fn write_ceiling(ceiling: Ceiling) -> Text { "{Percent.units(ceiling)}" }

// This takes only plain digits and a point, so a link means the same to every reader.
pub fn read_ceiling(text: Str) -> Ceiling? { Ceiling.of((try Percent.read(text)).units) }

// This also takes the digits and signs of any keyboard, and skips the marks that set a text's
// direction.
pub fn read_typed_ceiling(typed: Str, takes_comma: Bool) -> Ceiling? {
  var plain = ""
  for char in typed.chars {
    match char {
      '٫' | '．' => plain.add(".")
      ',' if takes_comma => plain.add(".")
      '−' | '－' => plain.add("-")
      '\u{61c}' | '\u{200e}' | '\u{200f}' => {}
      else => plain.add(if unicode.digit_value(char) is some(digit) { "{digit}" } else { "{char}" })
    }
  }

  read_ceiling(unicode.trim(plain))
}

expect read_typed_ceiling("2,500", true) == 25 and read_typed_ceiling("1,000", false) is none
expect read_typed_ceiling("5.{"0".repeat(400)}", false) == 50
expect read_typed_ceiling("5.{"0".repeat(400)}1", false) is none

test "a ceiling reads back as it's written, from a link or from the field" (
  ceiling: Ceiling,
  takes_comma: Bool,
) {
  expect read_ceiling(write_ceiling(ceiling)) == ceiling
  expect read_typed_ceiling(write_ceiling(ceiling), takes_comma) == ceiling
}
