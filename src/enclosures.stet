// Groups the positions that look the same to the player who is choosing.
import ./game { Game, Mistake, Move, Mover }
import ./tree { Position, describe }

// One thing that a player saw: who moved, and what the action looked like.
pub data Sighting { mover: Mover, action: Text }

// All that a player has to go on when choosing.
pub data View { player: Size, history: List<Sighting> }

// Members are indexes of positions. There's at least one, and there may be no more.
pub data Enclosure { view: View, members: List<Size> }

fn sighting(player: Size, move: Move) -> Sighting? {
  if move.mover == :player(player) { return Sighting { mover: move.mover, action: move.action } }
  Sighting { mover: move.mover, action: try move.seen_as.get(player) }
}

fn view_at(position: Position) -> View? {
  :player(player) = position.mover else return none
  View { player, history: position.past.filter_map(move => sighting(player, move)) }
}

// Every position where a player chooses is in one enclosure. Chance's positions are in none.
pub fn find(game: Game, positions: [Position]) -> List<Enclosure> {
  enclosures = group(positions)
  for enclosure in enclosures {
    first = positions[enclosure.members[0]]
    for member in enclosure.members {
      if not offer_same_actions(first, positions[member]) {
        fail mismatch(game, first, positions[member])
      }
    }
  }

  enclosures
}

fn group(positions: [Position]) -> List<Enclosure> {
  var members_by_view = Map<View, List<Size>>()
  for index, position in positions {
    if view_at(position) is some(view) { members_by_view.get_or_insert(view, []).push(index) }
  }

  members_by_view.map((view, members) => Enclosure { view, members })
}

// The order doesn't matter, since it isn't something that a player sees.
fn offer_same_actions(first: Position, second: Position) -> Bool {
  first.branches.all(branch => second.offers(branch.action))
    and second.branches.all(branch => first.offers(branch.action))
}

fn mismatch(game: Game, first: Position, second: Position) -> Mistake {
  Mistake {
    line: game.steps[second.step].line(),
    message: "{game.name_of(first.mover)} can't tell two positions apart, but they offer different "
      + "actions: {list_actions(first)}, and {list_actions(second)}",
  }
}

fn list_actions(position: Position) -> Text {
  "({position.branches.map(branch => branch.action).join(", ")}) {describe(position.past)}"
}
