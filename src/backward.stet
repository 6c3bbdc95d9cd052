// Finds the best play from every position, by working back from the endings. That's only possible
// where a player always knows which position she's at.
import ./analysis { Analysis }
import ./ratio { Ratio }
import ./tree { Position, Target, Tree }

// What each player can expect from some point on, in millionths.
type Prospects = [Ratio; 2]

pub fn can_solve(analysis: Analysis) -> Bool {
  analysis.enclosures.all(enclosure => enclosure.members.size == 1)
}

// Returns the action to take at each position that has a free choice.
pub fn best_actions(tree: Tree) -> Map<Int, Text> {
  var actions = Map<Int, Text>(), found = Map<Int, Prospects>()
  for index, position in reverse tree.positions {
    if position.mover is :player(player) and not position.has_habit() {
      branches = position.written_branches()
      after = branches.map(branch => take_prospects(edit found, tree, branch.target))
      best = first_greatest(after.map(prospects => prospects[player]))
      actions[index] = branches[best].action
      found[index] = after[best]
    } else {
      after = position.branches.map(branch => take_prospects(edit found, tree, branch.target))
      found[index] = average(position, after)
    }
  }

  actions
}

// Only one branch leads to each position, so its prospects needn't be kept.
fn take_prospects(edit found: Map<Int, Prospects>, tree: Tree, target: Target) -> Prospects {
  match target {
    :position(next) => found.swap_remove(next) else panic("later positions are done first")
    :ending(ending) => {
      scores = tree.endings[ending].scores
      [Ratio.of(scores[0].units), Ratio.of(scores[1].units)]
    }
  }
}

fn first_greatest(values: [Ratio]) -> Size {
  var best = 0
  for at, value in values {
    if values[best].is_less_than(value) { best = at }
  }

  best
}

// `after` has the prospects of each branch that chance, or a habit, could take.
fn average(position: Position, after: [Prospects]) -> Prospects {
  var sums = [Ratio.of(0), Ratio.of(0)]
  for at, probability in position.probabilities() {
    for player, edit sum in sums { sum = sum.add(probability.mul(after[at][player])) }
  }

  sums
}
