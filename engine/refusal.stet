import ./bytecode { max_steps }

// Why a tracer wouldn't do what it was asked. It's left as it was.
pub type Refusal = too_long | only_on_return

pub Refusal is Shown {
  fn text(self) -> Text {
    match self {
      :too_long => "the probe would take more than {max_steps} steps"
      :only_on_return => "a probe on an entry can't know how the call ends"
    }
  }
}
