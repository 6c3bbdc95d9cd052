// Why all that was found in the tree as it was written still holds once it's reordered.
part of analysis

spec fn have_same_branches(before: Tree, after: Tree) -> Bool {
  after.positions.size == before.positions.size and every index, position in after.positions {
    (every branch in position.branches { before.positions[index].branches.has(branch) })
      and every branch in before.positions[index].branches { position.branches.has(branch) }
  }
}

proof fn reordering_keeps_branches(before: Tree, after: Tree) {
  require is_reordering(before, after)
  claim have_same_branches(before, after)
}

proof fn reordering_keeps_unfolding(game: Game, before: Tree, after: Tree) {
  require is_reordering(before, after), is_unfolding(game, before)
  claim is_unfolding(game, after)
}

proof fn reordering_keeps_enclosures(before: Tree, after: Tree, enclosures: [Enclosure]) {
  require is_reordering(before, after)
  require is_grouping(enclosures, before.positions), is_consistent(before.positions)
  claim is_grouping(enclosures, after.positions) and is_consistent(after.positions)

  reordering_keeps_branches(before, after)
  prove every index, position in after.positions {
    view_at(position) == view_at(before.positions[index])
  }
}

proof fn same_endings_below(before: Tree, after: Tree, position: Int, ending: Int) {
  require have_same_branches(before, after)
  claim is_below(after, position, ending) == is_below(before, position, ending)
  decreases before.positions.size - position

  if 0 <= position < before.positions.size {
    prove every next in position + 1..before.positions.size {
      is_below(after, next, ending) == is_below(before, next, ending)
    } by {
      same_endings_below(before, after, next, ending)
    }
  }
}

proof fn reordering_keeps_ranges(before: Tree, after: Tree) {
  require is_reordering(before, after), has_true_ranges(before), has_no_strays(before)
  claim has_true_ranges(after) and has_no_strays(after)

  reordering_keeps_branches(before, after)
  prove every next in 0..before.positions.size {
    every ending in 0..before.endings.size {
      is_below(after, next, ending) == is_below(before, next, ending)
    }
  } by {
    same_endings_below(before, after, next, ending)
  }
}

proof fn same_endings_follow(before: Tree, after: Tree, position: Int, action: Str, ending: Int) {
  require have_same_branches(before, after)
  claim can_follow(after, position, action, ending) == can_follow(before, position, action, ending)

  // Whichever position the action's branch goes to, it has the same endings below it.
  prove every next in 0..before.positions.size {
    is_below(after, next, ending) == is_below(before, next, ending)
  } by {
    same_endings_below(before, after, next, ending)  // This is the induction down the tree.
  }
}

proof fn same_losses(before: Tree, after: Tree, enclosure: Enclosure, action: Str, other: Str) {
  require have_same_branches(before, after), identical(after.endings, before.endings)
  claim loses_to(after, enclosure, action, other) == loses_to(before, enclosure, action, other)

  spec player = enclosure.view.player
  prove every member in enclosure.members {
    loses_at(after, member, player, action, other)
      == loses_at(before, member, player, action, other)
  } by {
    // Both actions are followed by the same endings as before, and those have the same scores.
    prove every ending in 0..before.endings.size {
      can_follow(after, member, action, ending) == can_follow(before, member, action, ending)
        and can_follow(after, member, other, ending) == can_follow(before, member, other, ending)
    } by {
      same_endings_follow(before, after, member, action, ending)
      same_endings_follow(before, after, member, other, ending)  // The same goes for the other.
    }
  }
}

proof fn reordering_keeps_verdicts(
  before: Tree,
  after: Tree,
  enclosure: Enclosure,
  verdicts: [Verdict],
) {
  require is_reordering(before, after), are_verdicts_of(verdicts, before, enclosure)
  claim are_verdicts_of(verdicts, after, enclosure)

  reordering_keeps_branches(before, after)
  prove every verdict in verdicts {
    loses_to(after, enclosure, verdict.action, verdict.alternative)
  } by {
    same_losses(before, after, enclosure, verdict.action, verdict.alternative)
  }
}

// An enclosure is all the positions with its view, so the rule is the same for each of them.
proof fn enclosure_decides(
  tree: Tree,
  enclosures: [Enclosure],
  index: Size,
  position: Size,
  action: Str,
  alternative: Str,
) {
  require is_grouping(enclosures, tree.positions), is_consistent(tree.positions)
  require index < enclosures.size and enclosures[index].members.has(position)

  spec first = tree.positions[enclosures[index].members[0]]
  claim always_loses(tree, position, action, alternative)
    == (first.offers(action)
      and first.offers(alternative)
      and loses_to(tree, enclosures[index], action, alternative))

  // No other enclosure has this view, so every look-alike is a member of this one.
  prove every at, other in tree.positions {
    (view_at(other) == enclosures[index].view) == enclosures[index].members.has(at)
  }
}
