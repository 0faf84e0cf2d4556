// The controls for the aim error and the ceiling.
import browser
import unicode
import ../planner
import ../rules/fit { Ceiling }
import ../rules/grid { cell_meters }
import ../rules/off_aim { max_aim_error }
import ../words { Percent }

// What was typed as the ceiling, if that isn't allowed. It stays in the field, to be put right.
var refused: Text? = none

pub live is_refused = @refused is not none

task drop_old_refusal {
  restart on planner.ceiling

  @refused = none
}

pub view Settings() {
  <label>
    "Aim error"
    <select value={planner.aim_error} on.change={planner.set_aim_error(value)}>
      for meters in 0..=max_aim_error by cell_meters {
        <option value={meters}>"{meters.with_commas()} m"</option>
      }
    </select>
  </label>
  <label>
    "Ceiling (%)"
    // A field that's tied to a Percent would refuse "2.50", and in words of its own.
    <input
      id="ceiling"
      inputmode="decimal"
      aria-invalid={@is_refused}
      aria-describedby={if @is_refused { "refusal" } else { none }}
      value={@refused else "{Percent.units(planner.ceiling)}"}
      on.change={enter_ceiling(value)}
    />
  </label>
}

pub view Refusal() {
  if @is_refused {
    <p id="refusal" class="danger" role="alert">"Enter 0.0 to 20.0, in tenths."</p>
  }
}

pub fn show_refusal() {
  Window.focus("ceiling")
  Window.scroll_into_view("refusal")
}

fn enter_ceiling(typed: Str) {
  if read_ceiling(typed, has_decimal_comma()) is some(ceiling) {
    planner.set_ceiling(ceiling)
    @refused = none
  } else {
    @refused = Text(typed)
  }
}

// The browser's own language, which the tag "und" leaves it to choose, may not be the one that it
// asks pages for. Either will do. std/locale would go by the page's, which is English.
fn has_decimal_comma() -> Bool {
  ["und", navigator.language].any(language => {
    format = NumberFormat(language) catch _ { return false }
    format.format(0.5).has(',')
  })
}

// This takes the digits and signs of any keyboard, and skips the marks that set a text's direction.
fn read_ceiling(typed: Str, takes_comma: Bool) -> Ceiling? {
  var plain = ""
  for char in typed.chars {
    match char {
      '٫' | '．' => plain.add(".")
      ',' if takes_comma => plain.add(".")
      '−' | '－' => plain.add("-")
      '\u{61c}' | '\u{200e}' | '\u{200f}' => {}
      else => plain.add(if unicode.digit_value(char) is some(digit) { "{digit}" } else { "{char}" })
    }
  }

  Ceiling.of((try Percent.read(unicode.trim(plain))).units)
}

expect read_ceiling("2,500", true) == 25 and read_ceiling("1,000", false) is none
expect read_ceiling("5.{"0".repeat(400)}", false) == 50
expect read_ceiling("5.{"0".repeat(400)}1", false) is none
