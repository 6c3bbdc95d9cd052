// Finds the actions that are always worse than an alternative.
import ./enclosures { Enclosure }
import ./game { Score }
import ./tree { Branch, Tree }

// `action` loses to `alternative` at each of an enclosure's positions, whatever happens next.
pub data Verdict { action: Text, alternative: Text }

// The least and the most that a player can score after an action at one position.
data Spread { worst: Score, best: Score }

// Returns a verdict for each action that should be dimmed, with the first alternative that beats
// it.
pub fn verdicts(tree: Tree, enclosure: Enclosure) -> List<Verdict> {
  actions = tree.positions[enclosure.members[0]].branches.map(branch => branch.action)
  spreads = actions.map(action => spreads_of(tree, enclosure, action))
  var verdicts = List<Verdict>()
  for index, action in actions {
    if spreads.find_where(other => always_loses(spreads[index], other)) is some(better) {
      verdicts.push(Verdict { action, alternative: actions[better] })
    }
  }

  verdicts
}

// Each list has a spread for each position of the enclosure.
fn always_loses(action: [Spread], alternative: [Spread]) -> Bool {
  for member, spread in action {
    if spread.best >= alternative[member].worst { return false }
  }

  true
}

fn spreads_of(tree: Tree, enclosure: Enclosure, action: Str) -> List<Spread> {
  enclosure.members.map(member => {
    branch = tree.positions[member].branches.first_where(branch => branch.action == action)
      else panic("an enclosure's positions offer the same actions")
    spread_after(tree, branch, enclosure.view.player)
  })
}

fn spread_after(tree: Tree, branch: Branch, player: Size) -> Spread {
  scores = tree.endings[branch.first_ending..branch.end_ending].map(ending => ending.scores[player])
  (some(worst), some(best)) = (scores.min(), scores.max()) else panic("every branch has an ending")
  Spread { worst, best }
}
