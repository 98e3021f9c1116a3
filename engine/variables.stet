// Gives numbers to the variables that a new probe names. A variable lasts for as long as some
// attached probe names it.

import ./refusal { Refusal }
import ./spec/meaning { number_of }

internal data Variable { name: Text, number: Size }

internal type Variables {
  known: List<Variable>,
  limit: Size,
  internal readonly used: List<Variable>,  // Those that the new probe has named so far.
  internal readonly in_use: ProofOnly<List<Variable>>,  // Those of the attached probes.
}
  claim are_consistent(@known) and @in_use.is_prefix_of(@known)
  claim every variable in @used {
    @known.first_where(each => each.name == variable.name) == variable
  }

// Two have the same number just when they have the same name.
internal spec fn are_consistent(variables: [Variable]) -> Bool {
  every a in variables {
    every b in variables { (a.name == b.name) == (a.number == b.number) }
  }
}

internal fn Variables.new(in_use: [Variable], limit: Size) -> Variables {
  proved require are_consistent(in_use)
  claim result.in_use == in_use

  Variables { known: copy in_use, limit, used: [], in_use: proof_only(in_use) }
}

internal fn Variables.number_for(edit self, name: Str) -> Size fails Refusal {
  claim never fails :over_allowance(_, _)
  claim (old @used).is_prefix_of(@used) and @in_use == old @in_use

  // However many names are added later, this one keeps its number.
  claim if succeeds {
    every names: List<Variable> {
      if @used.is_prefix_of(names) { number_of(name, names) == result }
    }
  }

  if not @known.any(variable => variable.name == name) {
    taken = Set.of(@known.map(variable => variable.number))
    var number = 0
    while taken.has(number) { number += 1 }
    if number >= @limit { fail :too_many_variables }
    @known.push(Variable { name, number })
  }

  variable = @known.first_where(each => each.name == name) else panic("it's known by now")
  @used.push_unique(variable)
  variable.number
}

internal fn Variables.into_used(take self) -> List<Variable> {
  claim result == @used and are_consistent(@in_use + result)

  @used.shrink_to_fit()
  @used
}
