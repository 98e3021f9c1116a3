test "linking turns names into positions, and ends each function with a return" {
  program = link([
    Function { name: "idle", code: [] },
    Function { name: "spin", code: [:label("top"), :call(0, "idle", []), :jump("top")] },
  ])

  expect program.names == ["idle", "spin"] and program.starts == [0, 1]
  expect program.code == [:ret(:n(0)), :call(0, 0, []), :jump(1), :ret(:n(0))]
}

test "a name that's missing or repeated is refused" {
  other = Function { name: "other", code: [:label("there")] }
  expect link([other, other]) fails :repeated_function("other")
  expect link([Function { name: "f", code: [:call(0, "g", [])] }]) fails :unknown_function("g")
  expect link([other, Function { name: "f", code: [:jump("there")] }]) fails :unknown_label("there")
  expect link([Function { name: "f", code: [:label("a"), :label("a")] }]) fails :repeated_label("a")
}
