// What holds while a tree grows, and why each branch's range is just the endings that it leads to.
part of tree

// Whether `after` starts with all that `before` has, unchanged.
spec fn only_adds(before: Tree, after: Tree) -> Bool {
  before.positions.size <= after.positions.size
    and before.endings.size <= after.endings.size
    and (every index, position in before.positions { identical(after.positions[index], position) })
    and every index, ending in before.endings { identical(after.endings[index], ending) }
}

// Whether the target is that one ending, or its first and last branches have those bounds.
spec fn spans(tree: Tree, target: Target, first: Int, end: Int) -> Bool {
  first < end <= tree.endings.size and match target {
    :ending(ending) => first == ending and end == ending + 1
    :position(position) => position < tree.positions.size
      and tree.positions[position].branches.first()?.first_ending == first
      and tree.positions[position].branches.last()?.end_ending == end
  }
}

// Whether each of the position's branches spans its target, and starts where the last one ended.
spec fn are_side_by_side(tree: Tree, position: Int) -> Bool {
  0 <= position < tree.positions.size and every at, branch in tree.positions[position].branches {
    spans(tree, branch.target, branch.first_ending, branch.end_ending)
      and (if branch.target is :position(next) { next > position })
      and if at > 0 {
        branch.first_ending == tree.positions[position].branches[at - 1].end_ending
      }
  }
}

// Ranges that are side by side make up one range, with no gap.
proof fn ranges_join(branches: [Branch], ending: Int) {
  require branches.size > 0
  require every at, branch in branches {
    branch.first_ending < branch.end_ending
      and if at > 0 { branch.first_ending == branches[at - 1].end_ending }
  }

  claim branches[0].first_ending < branches[branches.size - 1].end_ending
  claim (any branch in branches { branch.first_ending <= ending < branch.end_ending })
    == (branches[0].first_ending <= ending < branches[branches.size - 1].end_ending)

  if branches.size > 1 { ranges_join(branches[..branches.size - 1], ending) }
}

proof fn span_is_below(tree: Tree, position: Size, first: Int, end: Int, ending: Int) {
  require every index in 0..tree.positions.size { are_side_by_side(tree, index) }
  require spans(tree, :position(position), first, end)
  claim is_below(tree, position, ending) == (first <= ending < end)
  decreases tree.positions.size - position

  spec branches = tree.positions[position].branches
  prove every branch in branches {
    leads_to(tree, branch.target, ending) == (branch.first_ending <= ending < branch.end_ending)
  } by {
    if branch.target is :position(next) {
      span_is_below(tree, next, branch.first_ending, branch.end_ending, ending)
    }
  }

  ranges_join(branches, ending)
}

proof fn ranges_are_true(tree: Tree) {
  require every index in 0..tree.positions.size { are_side_by_side(tree, index) }
  claim has_true_ranges(tree)

  prove every index, position in tree.positions {
    every branch in position.branches {
      every ending in 0..tree.endings.size {
        leads_to(tree, branch.target, ending) == (branch.first_ending <= ending < branch.end_ending)
      }
    }
  } by {
    prove are_side_by_side(tree, index)
    if branch.target is :position(next) {
      span_is_below(tree, next, branch.first_ending, branch.end_ending, ending)
    }
  }
}

// Whether these are just the moves that the turn offers after `past`, with no action twice.
spec fn are_available(moves: [Frozen<Move>], turn: Turn, past: [Frozen<Move>]) -> Bool {
  (every move in moves {
    any offer in turn.offers {
      is_met(offer.condition, past) and identical(offer.move, move)
    }
  })
    and (every offer in turn.offers {
      if is_met(offer.condition, past) {
        any move in moves { identical(offer.move, move) }
      }
    })
    and every j in 0..moves.size {
      every i in 0..j { moves[i].action != moves[j].action }
    }
}

// Whether each position after `top`, and each ending from `first_ending` on, is somewhere below it.
spec fn all_descend_from(tree: Tree, top: Size, first_ending: Size) -> Bool {
  (every index in top + 1..tree.positions.size { has_parent(tree, top, index, :position(index)) })
    and every index in first_ending..tree.endings.size {
      has_parent(tree, top, tree.positions.size, :ending(index))
    }
}
