// All that's known about a game, apart from where it goes on the page.
part proofs/analysis

import ./dominance { Verdict, are_verdicts_of, can_follow, loses_at, loses_to, score_at }
import ./enclosures { Enclosure, is_consistent, is_grouping, view_at }
import ./game { Game }
import ./order { is_reordering }
import ./parse
import ./tree {
  Target, Tree, has_distinct_actions, has_no_strays, has_true_ranges, is_below, is_unfolding,
  leads_to, unfold,
}

// The claims are about the tree as it's drawn, after its branches have been reordered.
pub type Analysis {
  pub readonly game: Game,
  pub readonly tree: Tree,
  pub readonly enclosures: List<Enclosure>,
  verdicts: List<List<Verdict>>,              // for each enclosure
  pub readonly enclosure_of: Map<Int, Size>,  // for each position where a player chooses
}
  claim is_unfolding(@game, @tree) and has_no_strays(@tree) and has_true_ranges(@tree)
  claim is_grouping(@enclosures, @tree.positions) and is_consistent(@tree.positions)
  claim locates_members(@enclosure_of, @enclosures)
  claim @verdicts.size == @enclosures.size and every index, enclosure in @enclosures {
    are_verdicts_of(@verdicts[index], @tree, enclosure)
  }

// Whether the map has just the enclosures' members, each with the enclosure that it's in.
spec fn locates_members(enclosure_of: Map<Int, Size>, enclosures: [Enclosure]) -> Bool {
  (every position, index in enclosure_of {
    index < enclosures.size and any member in enclosures[index].members { member == position }
  })
    and every enclosure in enclosures {
      every member in enclosure.members { enclosure_of.has(member) }
    }
}

// The rule for dimming, with no enclosures or verdicts: the action loses to the alternative at this
// position, and at every other that looks the same to the player who is choosing.
spec fn always_loses(tree: Tree, position: Int, action: Str, alternative: Str) -> Bool {
  here = tree.positions.get(position) else return false
  view = view_at(here) else return false
  here.offers(action) and here.offers(alternative) and every index, other in tree.positions {
    if view_at(other) == view { loses_at(tree, index, view.player, action, alternative) }
  }
}

// `effort` bounds the search for a good order of branches.
pub fn Analysis.new(source: Str, effort: Int = order.usual_effort) -> Analysis {
  claim if parse.game(source) returns game and unfold(game) returns written {
    succeeds == is_consistent(written.positions)
      and if succeeds {
        identical(result.game, game) and is_reordering(written, result.tree)
      }
  }

  game = parse.game(source)
  var tree = unfold(game)
  found = enclosures.find(game, tree.positions)
  verdicts = found.map(enclosure => dominance.verdicts(tree, enclosure))
  var enclosure_of = Map<Int, Size>()
  for index, enclosure in found {
    for member in enclosure.members { enclosure_of[member] = index }
  }

  spec written = tree
  order.improve(edit tree, found, effort)
  proof reordering_keeps_unfolding(game, written, tree)
  proof reordering_keeps_ranges(written, tree)
  proof reordering_keeps_enclosures(written, tree, found)
  prove every index, enclosure in found { are_verdicts_of(verdicts[index], tree, enclosure) } by {
    reordering_keeps_verdicts(written, tree, enclosure, verdicts[index])
  }

  Analysis { game, tree, enclosures: found, verdicts, enclosure_of }
}

// The alternative that this action always loses to, if it's dimmed.
pub fn Analysis.better_than(self, position: Size, action: Str) -> Text? {
  claim if result is some(alternative) { always_loses(@tree, position, action, alternative) }
  claim if result is none {
    every alternative: Text { not always_loses(@tree, position, action, alternative) }
  }

  enclosure = try @enclosure_of.get(position)
  spec first = @tree.positions[@enclosures[enclosure].members[0]]
  prove every alternative: Text {
    always_loses(@tree, position, action, alternative)
      == (first.offers(action)
        and first.offers(alternative)
        and loses_to(@tree, @enclosures[enclosure], action, alternative))
  } by {
    enclosure_decides(@tree, @enclosures, enclosure, position, action, alternative)
  }

  @verdicts[enclosure].first_where(verdict => verdict.action == action)?.alternative
}

// However the scores fall, a player is never told that all of their actions are bad.
pub proof fn leaves_a_choice(analysis: Analysis, position: Size) {
  require position < analysis.tree.positions.size

  spec here = analysis.tree.positions[position]
  claim any branch in here.branches { analysis.better_than(position, branch.action) is none }

  // No alternative can beat the action whose first ending scores the most.
  spec player = view_at(here)?.player else 0
  if here.branches.max_by(branch => score_at(analysis.tree, branch.first_ending, player))
      is some(best) {
    prove every other in here.branches {
      not loses_at(analysis.tree, position, player, best.action, other.action)
    }
  }
}

// The lines of the turns and scores that no play reaches, as when an earlier score always applies.
pub fn Analysis.unreached_lines(self) -> List<Int> {
  var reached = Set.of(@tree.positions.map(position => position.step))
  reached.extend(@tree.endings.map(ending => ending.step))
  var lines = List<Int>()
  for index, step in @game.steps {
    if not reached.has(index) { lines.push(step.line()) }
  }

  lines
}
