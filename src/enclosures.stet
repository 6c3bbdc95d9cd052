// Groups the positions that look the same to the player who is choosing.
import ./game { Game, Mistake, Move, Mover }
import ./tree { Position, describe }
import ./words { as_written }

// One thing that a player saw: who moved, and what the action looked like.
pub data Sighting { mover: Mover, action: Text }

// All that a player has to go on when choosing.
pub data View { player: Size, history: List<Sighting> }

// Members are indexes of positions. There's at least one, and there may be no more.
pub data Enclosure { view: View, members: List<Size> }

fn sighting(player: Size, move: Move) -> Sighting? {
  // Players see their own moves, and those that they're said to see, and no others.
  claim (result is not none) == (move.mover == :player(player) or move.seen_as.has(player))

  // They see who really moved, and know what they did themselves.
  claim if result is some(seen) {
    seen.mover == move.mover and if move.mover == :player(player) { seen.action == move.action }
  }

  // A disguise never gives away the real action.
  claim if result is some(seen) and move.mover != :player(player) {
    move.seen_as.get(player) == seen.action
  }

  if move.mover == :player(player) { return Sighting { mover: move.mover, action: move.action } }
  Sighting { mover: move.mover, action: try move.seen_as.get(player) }
}

pub fn view_at(position: Position) -> View? {
  claim (result is none) == (position.mover is :chance)
  claim if result is some(view) {
    position.mover == :player(view.player)
      and view.history == position.past.filter_map(move => sighting(view.player, move))
  }

  :player(player) = position.mover else return none
  View { player, history: position.past.filter_map(move => sighting(player, move)) }
}

// Whether each enclosure has just the positions with its view, and each view has one enclosure.
pub spec fn is_grouping(enclosures: [Enclosure], positions: [Position]) -> Bool {
  (every enclosure in enclosures {
    enclosure.members.size > 0 and every member in enclosure.members {
      member < positions.size and view_at(positions[member]) == enclosure.view
    }
  })
    and (every index, position in positions {
      if view_at(position) is not none {
        any enclosure in enclosures { enclosure.members.has(index) }
      }
    })
    and every i in 0..enclosures.size {
      every j in 0..i { enclosures[i].view != enclosures[j].view }
    }
}

spec fn actions_match(first: Position, second: Position) -> Bool {
  every action: Text { first.offers(action) == second.offers(action) }
}

// Whether any two positions that look the same offer the same actions.
pub spec fn is_consistent(positions: [Position]) -> Bool {
  every i in 0..positions.size {
    every j in 0..positions.size {
      if view_at(positions[i]) is not none and view_at(positions[i]) == view_at(positions[j]) {
        actions_match(positions[i], positions[j])
      }
    }
  }
}

// Every position where a player chooses is in one enclosure. Chance's positions are in none.
pub fn find(game: Game, positions: [Position]) -> List<Enclosure> {
  claim succeeds == is_consistent(positions)
  claim if succeeds { is_grouping(result, positions) }

  enclosures = group(positions)
  for index, enclosure in enclosures {
    invariant every done in enclosures[..index] {
      every member in done.members { actions_match(positions[done.members[0]], positions[member]) }
    }

    first = positions[enclosure.members[0]]
    for at, member in enclosure.members {
      invariant every done in enclosure.members[..at] { actions_match(first, positions[done]) }

      if not offer_same_actions(first, positions[member]) {
        fail mismatch(game, first, positions[member])
      }
    }
  }

  enclosures
}

fn group(positions: [Position]) -> List<Enclosure> {
  claim is_grouping(result, positions)

  var members_by_view = Map<View, List<Size>>()
  for index, position in positions {
    if view_at(position) is some(view) { members_by_view.get_or_insert(view, []).push(index) }
  }

  members_by_view.map((view, members) => Enclosure { view, members })
}

// The order doesn't matter, since it isn't something that a player sees.
fn offer_same_actions(first: Position, second: Position) -> Bool {
  claim result == actions_match(first, second)

  first.branches.all(branch => second.offers(branch.action))
    and second.branches.all(branch => first.offers(branch.action))
}

fn mismatch(game: Game, first: Position, second: Position) -> Mistake {
  Mistake {
    line: game.steps[second.step].line(),
    message: "{game.name_of(first.mover)} can't tell two positions apart, but they offer different "
      + "actions: {list_actions(first)}, and {list_actions(second)}",
  }
}

fn list_actions(position: Position) -> Text {
  actions = position.branches.map(branch => as_written(branch.action))
  "({actions.join(", ")}) {describe(position.past)}"
}
