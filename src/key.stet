// Numbers the enclosures, and says in words what the player knows in each.
import ./analysis { Analysis }
import ./enclosures { Sighting }
import ./game { Game, Mover }
import ./grid { Grid }

pub data Entry { enclosure: Size, mover: Mover, text: Text }

// An entry's number is its place in the list, from 1. They go down each column in turn.
pub fn entries(analysis: Analysis, grid: Grid) -> List<Entry> {
  var in_order = Set<Size>()
  for positions in grid.columns {
    in_order.extend(positions.filter_map(position => analysis.enclosure_of.get(position)))
  }

  in_order.map(enclosure => {
    view = analysis.enclosures[enclosure].view
    mover = Mover.player(view.player)
    text = "{analysis.game.name_of(mover)} has seen {describe(analysis.game, view.history)}"
    Entry { enclosure, mover, text }
  })
}

fn describe(game: Game, history: [Sighting]) -> Text {
  if history.is_empty() { return "nothing" }
  history.map(sighting => "{sighting.action} ({game.name_of(sighting.mover)})").join(", then ")
}
