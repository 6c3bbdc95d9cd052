// Finds the best play from every position, by working back from the endings. That's only possible
// where a player always knows which position she's at.
import ./analysis { Analysis }
import ./choices { Choice, Choices, Decision }
import ./ratio { Ratio }
import ./tree { Position, Target, Tree }

// What each player can expect from some point on, in millionths.
type Prospects = [Ratio; 2]

pub fn can_solve(analysis: Analysis) -> Bool {
  analysis.enclosures.all(enclosure => enclosure.members.size == 1)
}

// Returns the choice to make in each enclosure that has no habit.
pub fn best_choices(analysis: Analysis, choices: Choices) -> Map<Int, Choice> {
  claim every enclosure, choice in result {
    not choice.is_dimmed
      and choices.decisions.get(enclosure) is some(decision)
      and decision.choices.has(choice)
  }

  tree = analysis.tree
  var chosen = Map<Int, Choice>(), found = Map<Int, Prospects>()
  for index, position in reverse tree.positions {
    if position.mover is :player(_) and not position.has_habit() {
      enclosure = analysis.enclosure_of[index]
      decision = choices.decisions[enclosure]
      branches = position.written_branches()
      after = branches.map(branch => take_prospects(edit found, tree, branch.target))
      best = first_best(decision, after)
      chosen[enclosure] = decision.choices[best]
      found[index] = after[best]
    } else {
      after = position.branches.map(branch => take_prospects(edit found, tree, branch.target))
      found[index] = average(position, after)
    }
  }

  chosen
}

// Only one branch leads to each position, so its prospects needn't be kept.
fn take_prospects(edit found: Map<Int, Prospects>, tree: Tree, target: Target) -> Prospects {
  match target {
    :position(next) => found.swap_remove(next) else panic("later positions are done first")
    :ending(ending) => {
      scores = tree.endings[ending].scores
      [Ratio.of(scores[0].units), Ratio.of(scores[1].units)]
    }
  }
}

// `after` has the prospects of each choice. A dimmed one always loses to another, so it's skipped.
fn first_best(decision: Decision, after: [Prospects]) -> Size {
  claim result < decision.choices.size and not decision.choices[result].is_dimmed

  var best = decision.choices.find_where(choice => not choice.is_dimmed)
    else panic("every enclosure has an action that isn't dimmed")
  for at, choice in decision.choices {
    if choice.is_dimmed { continue }
    if after[best][decision.player].is_less_than(after[at][decision.player]) { best = at }
  }

  best
}

// `after` has the prospects of each branch that chance, or a habit, could take.
fn average(position: Position, after: [Prospects]) -> Prospects {
  var sums = [Ratio.of(0), Ratio.of(0)]
  for at, probability in position.probabilities() {
    for player, edit sum in sums { sum = sum.add(probability.mul(after[at][player])) }
  }

  sums
}
