// Works out what the players can expect from a plan, and what they could get by changing their
// free choices.
import ./analysis { Analysis }
import ./choices { Choices, Decision }
import ./ratio { Ratio }
import ./split { Split }

pub data Appraisal {
  expected: List<Ratio>,       // for each player
  best: List<Ratio>,           // the most that each could expect, while the other keeps to the plan
  worths: List<List<Ratio>?>,  // for each enclosure that the plan leads to, and each of its choices
}

pub fn Appraisal.new(analysis: Analysis, choices: Choices, plan: [Split]) -> Appraisal {
  weights = weights_of(choices, plan)

  // A choice's gain is the sum, over the endings that can follow it, of the chooser's score times
  // how likely the ending is if she makes that choice and then plays her best.
  var gains = List.filled(choices.count, Ratio.of(0)), expected = List.filled(2, Ratio.of(0))
  for ending, trail in choices.endings {
    for player, score in analysis.tree.endings[ending].scores {
      (own, other) = (trail.latest[player], trail.latest[1 - player])
      gain = trail.stake(score).mul(weights[other])
      gains[own] = gains[own].add(gain)
      expected[player] = expected[player].add(gain.mul(weights[own]))
    }
  }

  for decision in choices.decisions.reversed() {
    gains[decision.after] = gains[decision.after].add(gain_from(decision, gains))
  }

  var worths = List<List<Ratio>?>()
  for index, decision in choices.decisions {
    // How likely the enclosure is, if its player makes the choices that lead there.
    var reach = Ratio.of(0)
    for member in analysis.enclosures[index].members {
      trail = choices.positions[member]
      reach = reach.add(trail.chance.mul(weights[trail.latest[1 - decision.player]]))
    }

    if reach.is_zero() or weights[decision.after].is_zero() {
      worths.push(none)
    } else {
      worths.push(decision.choices.map(choice => gains[choice.number].div(reach)))
    }
  }

  Appraisal { expected, best: copy gains[..2], worths }
}

pub fn Appraisal.is_stable(self) -> Bool { @expected == @best }

// A player who is playing her best still keeps to her habits.
fn gain_from(decision: Decision, gains: [Ratio]) -> Ratio {
  if decision.habit is some(habit) {
    var average = Ratio.of(0)
    for choice in decision.choices {
      average = average.add(habit.share(choice.action).mul(gains[choice.number]))
    }

    return average
  }

  var best = gains[decision.choices[0].number]
  for choice in decision.choices { best = best.max(gains[choice.number]) }
  best
}

// A choice's weight is the product of its share and those of its player's choices before it.
fn weights_of(choices: Choices, plan: [Split]) -> List<Ratio> {
  var weights = List.filled(choices.count, Ratio.of(1))
  for index, decision in choices.decisions {
    for choice in decision.choices {
      weights[choice.number] = weights[decision.after].mul(plan[index].share(choice.action))
    }
  }

  weights
}
