// The field where the ceiling is typed, and its refusal of one that isn't allowed.
import ../planner
import ../rules/ceiling_text { read_typed_ceiling, write_ceiling }
import ../rules/fit { max_ceiling }
import ./language { has_decimal_comma }

// What was typed as the ceiling, if that isn't allowed. It stays in the field, to be put right.
var refused: Text? = none

live is_refused = @refused is not none

task drop_old_refusal {
  restart on planner.ceiling

  @refused = none
}

pub view CeilingField() {
  <label>
    "Ceiling (%)"
    // A field that's tied to a Decimal would refuse "2.50", and in words of its own.
    <input
      id="ceiling"
      inputmode="decimal"
      aria-invalid={@is_refused}
      aria-describedby={if @is_refused { "refusal" } else { none }}
      value={@refused else write_ceiling(planner.ceiling)}
      on.change={enter_ceiling(value)}
    />
  </label>
}

pub view Refusal() {
  if @is_refused {
    <p id="refusal" class="danger" role="alert">
      "Enter {write_ceiling(0)} to {write_ceiling(max_ceiling)}, in tenths."
    </p>
  }
}

// While a refusal stands, the ceiling isn't the one in the field. So nothing is started, and the
// reader is taken back to put it right.
pub fn unless_refused(start: fn()) {
  if @is_refused {
    Window.focus("ceiling")
    Window.scroll_into_view("refusal")
  } else {
    start()
  }
}

fn enter_ceiling(typed: Str) {
  if read_typed_ceiling(typed, has_decimal_comma()) is some(ceiling) {
    planner.set_ceiling(ceiling)
    @refused = none
  } else {
    @refused = Text(typed)
  }
}
