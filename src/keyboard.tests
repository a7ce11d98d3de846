// Keys for the other modules' tests, as a terminal sends them.
import ./forms { Field }

pub const up = "\x1b[A"
pub const down = "\x1b[B"
pub const right = "\x1b[C"
pub const left = "\x1b[D"
pub const home = "\x1b[H"
pub const escape = "\x1b"
pub const ctrl_c = "\x03"
pub const clear = "\x15"  // Ctrl-U

// These three start from the table of tasks. Mobile app is the example's third feature.
pub const to_risks = "\t"
pub const to_features = "\t\t"
pub const to_mobile_app = "{to_features}{down}{down}"

// This opens the chosen feature's form, passes its name and its checkbox, and clears its price.
pub const to_list_price = "\r\t\t{clear}"

// These open the chosen task's form, which has its name, its three estimates and then its feature.
pub const to_high_estimate = "\r\t\t\t"
pub const to_task_feature = "{to_high_estimate}\t"

// This isn't read from the form, so that a change to its order fails a test.
const terms_in_order: List<Field> = [
  :row_name,
  :day_rate,
  :vat,
  :confidence,
  :trials,
  :seed,
  :client,
  :valid_until,
  :rounding_step,
]

// Opens the terms, retypes these fields, which have to be in the form's order, and presses Enter.
pub fn enter_terms(entries: [(Field, Text)]) -> Text {
  var keys: Text = "t", focus = 0
  for (field, typed) in entries {
    at = terms_in_order.find(field) else panic("the terms have that field")
    keys.add("{"\t".repeat(at - focus)}{clear}{typed}")
    focus = at
  }

  "{keys}\r"
}

pub fn enter_term(field: Field, typed: Str) -> Text { enter_terms([(field, typed)]) }
