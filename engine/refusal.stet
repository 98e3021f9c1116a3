import ./bytecode { max_steps }

// Why a tracer wouldn't do what it was asked. It's left as it was.
pub type Refusal =
  | too_long
  | only_on_return
  | too_many_variables
  | too_many_actions
  | setter_has_no_table
  | list_needs_condition
  | too_many_lists
  | different_requests(Text, Text)
  | unknown_function(Text)
  | ambiguous_function(Text)
  | unknown_probe(Text)
  | repeated_probe(Text)
  | over_allowance(i128, Size)  // The bytes that were needed, and those that were free.

pub Refusal is Shown {
  fn text(self) -> Text {
    match self {
      :too_long => "the probe would take more than {max_steps} steps"
      :only_on_return => "a probe on an entry can't know how the call ends"
      :too_many_variables => "the probes would use more variables than Limits.variables"
      :too_many_actions =>
        "a probe can have only one histogram or set one variable, so use a probe for each"
      :setter_has_no_table =>
        "a probe that sets a variable has no table, so it can't have keys or hold events"
      :list_needs_condition =>
        "a list of the slowest requests needs keep_if or keep_if_slower to say what a request is"
      :too_many_lists => "a probe can have only one list of the slowest requests"
      :different_requests(first, other) =>
        "the conditions for keeping name different requests, {first} and {other}"
      :unknown_function(name) => "no function is named {name}"
      :ambiguous_function(name) => "more than one function is named {name}"
      :unknown_probe(name) => "no probe is named {name}"
      :repeated_probe(name) => "a probe named {name} is already attached"
      :over_allowance(needed, free) =>
        "that needs {needed} bytes, and the allowance has {free} left"
    }
  }
}
