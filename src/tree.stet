// Unfolds a game into every way that it can be played.
part proofs/tree

import ./game { Game, Mistake, Move, Mover, Odds, Score, Turn, applies, is_met }
import ./ratio { Ratio, is_quotient }
import ./steps { Index, is_index_of }
import ./words { as_written }

// The first position is the root, and each position comes before those that it leads to.
pub data Tree { positions: List<Position>, endings: List<Ending> }

// A point where a player or chance moves. `step` is its turn's index in the game's steps.
pub data Position { step: Size, mover: Mover, past: List<Frozen<Move>>, branches: List<Branch> }

// The endings that can follow a branch are side by side, from `first_ending` up to `end_ending`.
// It only has `odds` if they're written.
pub data Branch { action: Text, odds: Odds?, target: Target, first_ending: Size, end_ending: Size }

pub type Target = position(Size) | ending(Size)

pub data Ending { step: Size, scores: List<Score> }

pub fn Position.offers(self, action: Str) -> Bool {
  // Other claims are worded with this function, so a slip here would change what they say.
  claim result == any branch in @branches { branch.action == action }

  @branches.any(branch => branch.action == action)
}

// Endings are numbered in the order that they were written, however the branches are reordered.
pub fn Position.written_branches(self) -> List<Branch> {
  @branches.sorted_by(branch => branch.first_ending)
}

pub fn Branch.odds_or_one(self) -> Int { @odds else 1 }

pub spec fn sum_of_odds(position: Position) -> Int {
  position.branches.sum(branch => Int(branch.odds else 1))
}

pub fn Position.total_odds(self) -> Int {
  claim result == sum_of_odds(self)

  @branches.sum(branch => branch.odds_or_one())
}

// A player who has no habit at a position chooses freely there.
pub fn Position.has_habit(self) -> Bool {
  claim result == (@mover is not :chance and any branch in @branches { branch.odds is not none })

  @mover is :player(_) and @branches.any(branch => branch.odds is not none)
}

// How likely chance, or a habit, is to take each branch.
pub fn Position.probabilities(self) -> List<Ratio> {
  claim result.size == @branches.size and every at, branch in @branches {
    is_quotient(result[at], branch.odds else 1, sum_of_odds(self))
  }

  total = @total_odds()
  @branches.map(branch => Ratio.of(branch.odds_or_one(), total))
}

// Whether some path of branches goes from `target` to this ending. It doesn't look at their ranges.
pub spec fn leads_to(tree: Tree, target: Target, ending: Int) -> Bool {
  match target {
    :ending(found) => found == ending
    :position(position) => is_below(tree, position, ending)
  }
}

pub spec fn is_below(tree: Tree, position: Int, ending: Int) -> Bool {
  decreases tree.positions.size - position

  found = tree.positions.get(position) else return false
  any branch in found.branches {
    match branch.target {
      :ending(last) => last == ending
      :position(next) => next > position and is_below(tree, next, ending)
    }
  }
}

// Whether each branch's range has all the endings that it leads to, no others, and at least one.
pub spec fn has_true_ranges(tree: Tree) -> Bool {
  every position in tree.positions {
    every branch in position.branches {
      branch.first_ending < branch.end_ending <= tree.endings.size
        and every ending in 0..tree.endings.size {
          leads_to(tree, branch.target, ending)
            == (branch.first_ending <= ending < branch.end_ending)
        }
    }
  }
}

// Whether play that goes down the file from `first_step` stops at `step`.
spec fn stops_at(game: Game, first_step: Int, past: [Frozen<Move>], step: Int) -> Bool {
  0 <= first_step <= step < game.steps.size
    and applies(game.steps[step], past)
    and every skipped in first_step..step { not applies(game.steps[skipped], past) }
}

// Whether the target is the turn or the score that comes next after these moves.
spec fn comes_next(
  game: Game,
  tree: Tree,
  first_step: Int,
  past: [Frozen<Move>],
  target: Target,
) -> Bool {
  match target {
    :position(index) => tree.positions.get(index) is some(position)
      and stops_at(game, first_step, past, position.step)
      and identical(position.past, past)
    :ending(index) => tree.endings.get(index) is some(ending)
      and stops_at(game, first_step, past, ending.step)
      and game.steps[ending.step] is :payoff(payoff)
      and ending.scores == payoff.scores
  }
}

pub spec fn has_distinct_actions(position: Position) -> Bool {
  every j in 0..position.branches.size {
    every i in 0..j { position.branches[i].action != position.branches[j].action }
  }
}

// Whether the position has one branch for each available action, which leads to what comes next.
spec fn follows_turn(game: Game, tree: Tree, position: Position) -> Bool {
  some(:turn(turn)) = game.steps.get(position.step) else return false
  position.mover == turn.mover
    and position.branches.size > 0
    and has_distinct_actions(position)
    and (every branch in position.branches {
      any offer in turn.offers {
        is_met(offer.condition, position.past) and offer.move.action == branch.action
      }
    })
    and every offer in turn.offers {
      if is_met(offer.condition, position.past) {
        any branch in position.branches {
          branch.action == offer.move.action
            and branch.odds == offer.move.odds
            and comes_next(
              game,
              tree,
              position.step + 1,
              position.past + [offer.move],
              branch.target,
            )
        }
      }
    }
}

// Whether a branch of one of the positions from `first` up to `end` goes to this target.
spec fn has_parent(tree: Tree, first: Int, end: Int, target: Target) -> Bool {
  any parent in first..end {
    tree.positions.get(parent) is some(position)
      and any branch in position.branches { branch.target == target }
  }
}

// Whether following branches from the root is the same as playing the game. That holds in any
// order.
pub spec fn is_unfolding(game: Game, tree: Tree) -> Bool {
  comes_next(game, tree, 0, [], :position(0))
    and every position in tree.positions { follows_turn(game, tree, position) }
}

// Whether all that's in the tree can be reached from the root.
pub spec fn has_no_strays(tree: Tree) -> Bool {
  (every index in 1..tree.positions.size { has_parent(tree, 0, index, :position(index)) })
    and every index in 0..tree.endings.size {
      has_parent(tree, 0, tree.positions.size, :ending(index))
    }
}

pub fn unfold(game: Game) -> Tree {
  claim if succeeds { is_unfolding(game, result) and has_no_strays(result) }
  claim if succeeds { has_true_ranges(result) }

  var tree = Tree { positions: [], endings: [] }
  _ = tree.grow(game, Index.new(game), 0, [])
  if tree.positions.is_empty() {
    fail Mistake { line: none, message: "the game ends before anyone has a turn" }
  }

  proof ranges_are_true(tree)
  tree
}

// Adds all that can follow `past`, from the first step that applies, and returns where it starts.
fn Tree.grow(
  edit self,
  game: Game,
  steps: Index,
  first_step: Size,
  past: [Frozen<Move>],
) -> Target {
  proved require is_index_of(steps, game)
  claim if succeeds { only_adds(old self, self) }
  claim if succeeds { comes_next(game, self, first_step, past, result) }
  claim if succeeds and result is :position(position) {
    all_descend_from(self, position, old @endings.size)
  }

  claim if succeeds and result is :ending(_) { @positions.size == old @positions.size }
  claim if succeeds {
    every position in old @positions.size..@positions.size {
      follows_turn(game, self, @positions[position])
    }
  }

  claim if succeeds and result is :position(position) { position == old @positions.size }
  claim if succeeds { spans(self, result, old @endings.size, @endings.size) }
  claim if succeeds {
    every position in old @positions.size..@positions.size { are_side_by_side(self, position) }
  }

  step = steps.next(first_step, past)
    else fail Mistake { line: none, message: "no score applies {describe(past)}" }
  match game.steps[step] {
    :payoff(payoff) => {
      @endings.push(Ending { step, scores: payoff.scores })
      :ending(@endings.size - 1)
    }
    :turn(turn) => {
      position = @positions.size
      @positions.push(Position { step, mover: turn.mover, past, branches: [] })
      moves = available_moves(turn, past)
      for index, move in moves {
        invariant @positions[position].branches.size == index
        invariant @positions[position].step == step and @positions[position].mover == turn.mover
        invariant every at, branch in @positions[position].branches {
          branch.action == moves[at].action
            and branch.odds == moves[at].odds
            and comes_next(game, self, step + 1, past + [moves[at]], branch.target)
        }

        invariant every later in position + 1..@positions.size {
          follows_turn(game, self, @positions[later])
        }

        invariant are_side_by_side(self, position)
        invariant if index == 0 {
          @endings.size == old @endings.size
        } else {
          spans(self, :position(position), old @endings.size, @endings.size)
        }

        // The positions below the earlier branches are finished, and stay as they are.
        invariant every later in position + 1..@positions.size { are_side_by_side(self, later) }

        first_ending = @endings.size
        target = @grow(game, steps, step + 1, past + [move])
        branch = Branch {
          action: move.action,
          odds: move.odds,
          target,
          first_ending,
          end_ending: @endings.size,
        }

        @positions[position].branches.push(branch)
      }

      :position(position)
    }
  }
}

fn available_moves(turn: Turn, past: [Frozen<Move>]) -> List<Frozen<Move>> {
  claim if succeeds { result.size > 0 and are_available(result, turn, past) }

  var moves = List<Frozen<Move>>(), actions = Set<Text>()
  for offer in turn.offers {
    if not offer.condition.holds(past) { continue }
    if actions.has(offer.move.action) {
      message = "\"{offer.move.action}\" is offered twice {describe(past)}"
      fail Mistake { line: offer.line, message }
    }

    actions.add(offer.move.action)
    moves.push(offer.move)
  }

  if moves.is_empty() {
    fail Mistake { line: turn.line, message: "this turn offers no action {describe(past)}" }
  }

  moves
}

// Says where in the game these moves lead, in words that the designer can paste into a condition.
pub fn describe(past: [Frozen<Move>]) -> Text {
  if past.is_empty() { return "at the start" }
  tests = past.map(move => "{as_written(move.turn)} is {as_written(move.action)}")
  "when {tests.join(" and ")}"
}
