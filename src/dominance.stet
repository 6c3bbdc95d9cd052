// Finds the actions that are always worse than an alternative.
import ./enclosures { Enclosure }
import ./game { Score }
import ./tree { Position, Tree, has_distinct_actions, has_true_ranges, leads_to }

// `action` loses to `alternative` at each of an enclosure's positions, whatever happens next.
pub data Verdict { action: Text, alternative: Text }

// The least and the most that a player can score after an action at one position.
data Spread { worst: Score, best: Score }

// Whether this ending can follow this action at this position.
pub spec fn can_follow(tree: Tree, position: Int, action: Str, ending: Int) -> Bool {
  found = tree.positions.get(position) else return false
  any branch in found.branches {
    branch.action == action and leads_to(tree, branch.target, ending)
  }
}

pub spec fn score_at(tree: Tree, ending: Int, player: Int) -> Score {
  found = tree.endings.get(ending) else return 0
  found.scores.get(player) else 0
}

// The designer's meaning, with no bests or worsts: whatever happens next, `alternative` scores
// more.
pub spec fn loses_at(
  tree: Tree,
  position: Int,
  player: Int,
  action: Str,
  alternative: Str,
) -> Bool {
  every ending in 0..tree.endings.size {
    every other in 0..tree.endings.size {
      if can_follow(tree, position, action, ending)
          and can_follow(tree, position, alternative, other) {
        score_at(tree, ending, player) < score_at(tree, other, player)
      }
    }
  }
}

// The same, wherever in the enclosure the player really is.
pub spec fn loses_to(tree: Tree, enclosure: Enclosure, action: Str, alternative: Str) -> Bool {
  every member in enclosure.members {
    loses_at(tree, member, enclosure.view.player, action, alternative)
  }
}

// Whether an action's name and its branch's range are enough to find the endings that follow it.
spec fn is_searchable(tree: Tree) -> Bool {
  has_true_ranges(tree) and every position in tree.positions { has_distinct_actions(position) }
}

spec fn is_spread_of(spread: Spread, tree: Tree, position: Int, action: Str, player: Int) -> Bool {
  (any ending in 0..tree.endings.size {
    can_follow(tree, position, action, ending) and score_at(tree, ending, player) == spread.worst
  })
    and (any ending in 0..tree.endings.size {
      can_follow(tree, position, action, ending) and score_at(tree, ending, player) == spread.best
    })
    and every ending in 0..tree.endings.size {
      if can_follow(tree, position, action, ending) {
        spread.worst <= score_at(tree, ending, player) <= spread.best
      }
    }
}

spec fn are_spreads_of(spreads: [Spread], tree: Tree, enclosure: Enclosure, action: Str) -> Bool {
  spreads.size == enclosure.members.size and every at, member in enclosure.members {
    is_spread_of(spreads[at], tree, member, action, enclosure.view.player)
  }
}

// Whether the verdict is about two of the enclosure's actions, and the one does lose to the other.
spec fn is_true(verdict: Verdict, tree: Tree, enclosure: Enclosure) -> Bool {
  first = tree.positions.get(enclosure.members.first() else -1) else return false
  first.offers(verdict.action)
    and first.offers(verdict.alternative)
    and verdict.action != verdict.alternative
    and loses_to(tree, enclosure, verdict.action, verdict.alternative)
}

// Whether the verdicts are all true, and there's one for each action that loses to another.
pub spec fn are_verdicts_of(verdicts: [Verdict], tree: Tree, enclosure: Enclosure) -> Bool {
  first = tree.positions.get(enclosure.members.first() else -1) else return false
  (every verdict in verdicts { is_true(verdict, tree, enclosure) })
    and every branch in first.branches {
      every other in first.branches {
        if loses_to(tree, enclosure, branch.action, other.action) {
          any verdict in verdicts { verdict.action == branch.action }
        }
      }
    }
}

// Returns a verdict for each action that should be dimmed, with the first alternative that beats
// it.
pub fn verdicts(tree: Tree, enclosure: Enclosure) -> List<Verdict> {
  proved require is_searchable(tree)
  claim are_verdicts_of(result, tree, enclosure)

  actions = tree.positions[enclosure.members[0]].branches.map(branch => branch.action)
  spreads = actions.map(action => spreads_of(tree, enclosure, action))
  var verdicts = List<Verdict>()
  for index, action in actions {
    invariant every verdict in verdicts { is_true(verdict, tree, enclosure) }
    invariant every done in 0..index {
      every other in 0..actions.size {
        if loses_to(tree, enclosure, actions[done], actions[other]) {
          any verdict in verdicts { verdict.action == actions[done] }
        }
      }
    }

    if spreads.find_where(other => falls_short_throughout(spreads[index], other)) is some(better) {
      verdicts.push(Verdict { action, alternative: actions[better] })
    }
  }

  verdicts
}

// Each list has a spread for each position of the enclosure.
fn falls_short_throughout(action: [Spread], alternative: [Spread]) -> Bool {
  require action.size == alternative.size
  claim result == every member, spread in action { spread.best < alternative[member].worst }

  for member, spread in action {
    if spread.best >= alternative[member].worst { return false }
  }

  true
}

fn spreads_of(tree: Tree, enclosure: Enclosure, action: Str) -> List<Spread> {
  proved require is_searchable(tree)
  claim are_spreads_of(result, tree, enclosure, action)

  enclosure.members.map(member => spread_after(tree, member, action, enclosure.view.player))
}

fn spread_after(tree: Tree, position: Size, action: Str, player: Size) -> Spread {
  proved require is_searchable(tree)
  claim is_spread_of(result, tree, position, action, player)

  branch = tree.positions[position].branches.first_where(branch => branch.action == action)
    else panic("an enclosure's positions offer the same actions")
  scores = tree.endings[branch.first_ending..branch.end_ending].map(ending => ending.scores[player])
  (some(worst), some(best)) = (scores.min(), scores.max()) else panic("every branch has an ending")
  Spread { worst, best }
}
