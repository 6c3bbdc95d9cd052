// Finds a stable plan, by one of two methods. If no two positions look alike, it works back from
// the endings. Otherwise it has Lemke's method find weights, and turns them into shares.
import big { Integer }
import ./analysis { Analysis }
import ./backward
import ./choices { Choice, Choices }
import ./ratio { Ratio, to_whole_numbers }
import ./regrets
import ./split { Split }

pub fn find(analysis: Analysis, choices: Choices) -> List<Split> {
  claim result.size == choices.decisions.size and every index, split in result {
    match choices.decisions[index].habit {
      some(habit) => identical(split, habit)
      none => every action, _ in split.parts {
        any choice in choices.decisions[index].choices {
          choice.action == action and not choice.is_dimmed
        }
      }
    }
  }

  if backward.can_solve(analysis) {
    best = backward.best_choices(analysis, choices)
    List.filled_by(choices.decisions.size, index => {
      choices.decisions[index].habit else Split.all_to(best[index].action)
    })
  } else {
    weights = regrets.stable_weights(analysis, choices)
    choices.decisions.map(decision => decision.habit else split_of(decision.undimmed(), weights))
  }
}

// Each choice's share is in proportion to its weight.
fn split_of(open: [Choice], weights: [Ratio]) -> Split {
  claim every action, _ in result.parts {
    any choice in open { choice.action == action }
  }

  var amounts = open.map(choice => weights[choice.number])

  // If the player's own choices keep her from here, no split can change what anyone gets.
  if amounts.all(amount => amount.is_zero()) { amounts[0] = Ratio.of(1) }

  var parts = Map<Text, Integer>()
  for at, part in to_whole_numbers(amounts) { parts[open[at].action] = part }
  Split.new(parts)
}
