// Refuses a request for what it sent, with a 400 that names the field at fault.
import error

pub fn check_input(is_right: Bool, field: Str, take problem: error.Sentence) {
  claim succeeds == is_right

  if not is_right { fail bad_input(field, problem) }
}

pub fn bad_input(field: Str, take problem: error.Sentence) -> error.Error {
  error.with_field(error.bad_request(problem, code: "invalid"), field)
}

pub fn unknown_field(field: Str) -> error.Error {
  error.with_field(error.bad_request("isn't a known field", code: "unknown_name"), field)
}

// A path says where a value is in a request's body, and is empty for the body itself.
pub fn field_in(path: Str, name: Str) -> Text {
  if path.is_empty() { name } else { "{path}.{name}" }
}

test field_in {
  "scenario.script[2]", "needs" => "scenario.script[2].needs"
  "", "needs"                   => "needs"
}
