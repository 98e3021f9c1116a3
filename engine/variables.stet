// Gives numbers to the variables that a new probe names. A variable lasts for as long as some
// attached probe names it.

import ./meaning { number_of }
import ./refusal { Refusal }

internal data Variable { name: Text, number: Size }

internal type Variables {
  known: List<Variable>,
  limit: Size,
  internal readonly used: List<Variable>,  // Those that the new probe has named so far.
}
  claim every variable in @used {
    @known.first_where(each => each.name == variable.name) == variable
  }

internal fn Variables.new(in_use: [Variable], limit: Size) -> Variables {
  Variables { known: copy in_use, limit, used: [] }
}

internal fn Variables.number_for(edit self, name: Str) -> Size fails Refusal {
  claim never fails :over_allowance(_, _)
  claim (old @used).is_prefix_of(@used)

  // However many names are added later, this one keeps its number.
  claim if succeeds {
    every names: List<Variable> {
      if @used.is_prefix_of(names) { number_of(name, names) == result }
    }
  }

  if not @known.any(variable => variable.name == name) {
    taken = Set.of(@known.map(variable => variable.number))
    var number = 0
    while taken.has(number) { number += 1 }
    if number >= @limit { fail :too_many_variables }
    @known.push(Variable { name, number })
  }

  variable = @known.first_where(each => each.name == name) else panic("it's known by now")
  @used.push_unique(variable)
  variable.number
}

internal fn Variables.into_used(take self) -> List<Variable> {
  @used.shrink_to_fit()
  @used
}
