// How a script says that it got a wrong answer.

pub data Wrong { what: Text }

pub fn verify(is_right: Bool, what: Str) {
  if not is_right { fail Wrong { what } }
}
