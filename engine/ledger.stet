// What became of the events that matched a probe.

// Why an event was dropped.
pub table Reason | explanation: Str {
  bad_address    | "read a bad address"
  bad_arithmetic | "overflowed, divided by 0 or shifted too far"
}
