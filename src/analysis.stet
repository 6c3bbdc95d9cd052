// All that's known about a game, apart from where it goes on the page.
import ./dominance { Verdict }
import ./enclosures { Enclosure }
import ./game { Game }
import ./order
import ./parse
import ./tree { Tree, unfold }

pub data Analysis {
  game: Game,
  tree: Tree,
  enclosures: List<Enclosure>,
  verdicts: List<List<Verdict>>,  // for each enclosure
  enclosure_of: Map<Int, Size>,   // for each position where a player chooses
}

// `effort` bounds the search for a good order of branches.
pub fn Analysis.new(source: Str, effort: Int = order.usual_effort) -> Analysis {
  game = parse.game(source)
  var tree = unfold(game)
  found = enclosures.find(game, tree.positions)
  verdicts = found.map(enclosure => dominance.verdicts(tree, enclosure))
  var enclosure_of = Map<Int, Size>()
  for index, enclosure in found {
    for member in enclosure.members { enclosure_of[member] = index }
  }

  order.improve(edit tree, found, effort)
  Analysis { game, tree, enclosures: found, verdicts, enclosure_of }
}

// The alternative that this action always loses to, if it's dimmed.
pub fn Analysis.better_than(self, position: Size, action: Str) -> Text? {
  enclosure = try @enclosure_of.get(position)
  @verdicts[enclosure].first_where(verdict => verdict.action == action)?.alternative
}

// The lines of the turns and scores that no play reaches, as when an earlier score always applies.
pub fn Analysis.unreached_lines(self) -> List<Int> {
  var reached = Set.of(@tree.positions.map(position => position.step))
  reached.extend(@tree.endings.map(ending => ending.step))
  var lines = List<Int>()
  for index, step in @game.steps {
    if not reached.has(index) { lines.push(step.line()) }
  }

  lines
}
