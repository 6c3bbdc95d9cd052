// Poses the search for a stable plan as a problem for Lemke's method.
//
// Each choice has a weight, which is the product of its share and those of its player's choices
// before it, and a regret, which is how far its gain falls short of its enclosure's best. A plan is
// stable if each choice has no weight or no regret, and both are linear in the unknowns. In each
// enclosure, the first choice takes the weight that the others leave, and its regret is the
// unknown. For the others, the weight is.
//
// The help is a penalty on those others. Weights are bounded, so the method could only fail by
// raising the penalty forever. But a large penalty only allows the plan that it started with.
//
// Dimmed choices are left out, where the player is free. The plan is still stable with them, since
// each loses to another.
//
// A habit has no unknowns. Its shares go into the stakes, as chance's do, and not into the weights.
import big { Integer }
import ./analysis { Analysis }
import ./choices { Choices, Trail }
import ./complementarity { Row }
import ./lemke
import ./linear { Sum }
import ./ratio { Ratio, to_whole_numbers }

// Returns each free choice's weight in a stable plan, by the choice's number.
pub fn stable_weights(analysis: Analysis, choices: Choices) -> List<Ratio> {
  pairs = lemke.solve(rows_of(analysis, choices)) else panic("every game has a stable plan")
  var weights = pairs.map(pair => pair.unknown)
  for decision in choices.decisions {
    first = decision.undimmed()[0].number
    weights[first] = pairs[first].sum
  }

  weights
}

// Rows and unknowns are numbered as the choices are. Those that aren't needed stay at 0.
fn rows_of(analysis: Analysis, choices: Choices) -> List<Row> {
  weights = weights_as_sums(choices)
  trails = endings_with_habits(choices)
  var gains = List.filled(choices.count, Sum.zero())
  for player in 0..2 {
    // Scaling all of a player's scores alike doesn't change what she prefers.
    stakes = to_whole_numbers(List.filled_by(trails.size, ending => {
      trails[ending].stake(analysis.tree.endings[ending].scores[player])
    }))

    for ending, trail in trails {
      gains[trail.latest[player]].add_times(weights[trail.latest[1 - player]], stakes[ending])
    }
  }

  var rows = List.filled(choices.count, Row { sum: Sum.zero(), gets_help: false })
  for decision in choices.decisions.reversed() {
    if decision.habit is not none {
      for choice in decision.choices { gains[decision.after].add(gains[choice.number]) }
      continue
    }

    open = decision.undimmed()
    first = open[0].number
    rows[first] = Row { sum: weights[first], gets_help: false }
    var best = gains[first]
    best.add(Sum.of_variable(first))
    for other in open[1..] {
      var regret = best
      regret.subtract(gains[other.number])
      rows[other.number] = Row { sum: regret, gets_help: true }
    }

    gains[decision.after].add(best)
  }

  rows
}

// Each ending's trail, with the habits along it counted as chance.
fn endings_with_habits(choices: Choices) -> List<Trail> {
  var by_habit = List.filled(choices.count, Ratio.of(1))
  for decision in choices.decisions {
    for choice in decision.choices {
      factor = decision.habit?.share(choice.action) else Ratio.of(1)
      by_habit[choice.number] = by_habit[decision.after].mul(factor)
    }
  }

  choices.endings.map(trail => {
    habits = by_habit[trail.latest[0]].mul(by_habit[trail.latest[1]])
    Trail { ..trail, chance: trail.chance.mul(habits) }
  })
}

fn weights_as_sums(choices: Choices) -> List<Sum> {
  var weights = List.filled(2, Sum.of_constant(Integer.from_int(1)))
  weights.grow_to(choices.count, Sum.zero())
  for decision in choices.decisions {
    if decision.habit is not none {
      for choice in decision.choices { weights[choice.number] = weights[decision.after] }
      continue
    }

    open = decision.undimmed()
    var rest = copy weights[decision.after]
    for other in open[1..] {
      weights[other.number] = Sum.of_variable(other.number)
      rest.subtract(weights[other.number])
    }

    weights[open[0].number] = rest
  }

  weights
}
