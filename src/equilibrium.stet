// Finds a stable plan, by one of two methods. If no two positions look alike, it works back from
// the endings. Otherwise it takes the weights that Lemke's method finds, and turns them into
// shares.
import big { Integer }
import ./analysis { Analysis }
import ./backward
import ./choices { Choice, Choices }
import ./ratio { Ratio, to_whole_numbers }
import ./regrets
import ./split { Split }

pub fn find(analysis: Analysis, choices: Choices) -> List<Split> {
  claim result.size == choices.decisions.size and every index, split in result {
    match choices.decisions[index].habit {
      some(habit) => identical(split, habit)
      none => every action, _ in split.parts {
        any choice in choices.decisions[index].choices {
          choice.action == action and not choice.is_dimmed
        }
      }
    }
  }

  // Each free choice has an amount, and its share is in proportion to that.
  amounts = if backward.can_solve(analysis) {
    best_play(analysis, choices)
  } else {
    regrets.stable_weights(analysis, choices)
  }

  choices.decisions.map(decision => decision.habit else split_of(decision.undimmed(), amounts))
}

fn best_play(analysis: Analysis, choices: Choices) -> List<Ratio> {
  var amounts = List.filled(choices.count, Ratio.of(0))
  for position, action in backward.best_actions(analysis.tree) {
    for choice in choices.decisions[analysis.enclosure_of[position]].choices {
      if choice.action == action { amounts[choice.number] = Ratio.of(1) }
    }
  }

  amounts
}

fn split_of(open: [Choice], amounts: [Ratio]) -> Split {
  claim every action, _ in result.parts {
    any choice in open { choice.action == action }
  }

  var weights = open.map(choice => amounts[choice.number])

  // If the player's own choices keep her from here, no split can change what anyone gets.
  if weights.all(weight => weight.is_zero()) { weights[0] = Ratio.of(1) }

  var parts = Map<Text, Integer>()
  for at, part in to_whole_numbers(weights) { parts[open[at].action] = part }
  Split.new(parts)
}
