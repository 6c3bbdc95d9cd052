// Finds how each enclosure gets from one of its positions to the next, without touching any other.
//
// An enclosure passes unrelated positions in a lane, which is a strip beside their column. To
// change columns, it takes a bridge, which is a strip between two rows.
import ./enclosures { Enclosure }
import ./grid { Grid }

// `stops` are the enclosure's positions from top to bottom, and there's a link between each two.
pub data Route { stops: List<Size>, links: List<Link>, lanes: Map<Int, Lane> }  // lanes by column

pub type Link = direct | detour | bridge(Bridge)

// It runs below this row. Bridges below the same row are numbered from 0, as their track.
pub data Bridge { row: Size, track: Size }

pub type Side = left | right

// The lane nearest to the column has depth 0.
pub data Lane { side: Side, depth: Size }

// The rows for which a route needs a lane beside a column.
data Span { route: Size, column: Size, first_row: Size, last_row: Size }

pub data Routing {
  routes: List<Route>,                  // for each enclosure
  tracks: List<Size>,                   // for each row, how many bridges are below it
  lane_counts: Map<(Int, Side), Size>,  // by column and side
}

pub fn Routing.new(grid: Grid, enclosures: [Enclosure]) -> Routing {
  var routing = Routing { routes: [], tracks: List.filled(grid.rows.size, 0), lane_counts: Map() }
  for enclosure in enclosures {
    stops = grid.from_top(enclosure.members)
    var links = List<Link>()
    for next in 1..stops.size { links.push(routing.link(grid, stops[next - 1], stops[next])) }
    routing.routes.push(Route { stops, links, lanes: Map() })
  }

  routing.assign_lanes(grid)
  routing
}

pub fn Routing.lane_count(self, column: Size, side: Side) -> Size {
  @lane_counts.get((column, side)) else 0
}

fn Routing.link(edit self, grid: Grid, upper: Size, lower: Size) -> Link {
  if grid.are_neighbors(upper, lower) { return :direct }
  if grid.cells[upper].column == grid.cells[lower].column { return :detour }

  // The gap where the two positions' plays part is empty from that fork rightward, so nothing is in
  // the way of a bridge there.
  first = grid.cells[upper].last_row
  earliest = grid.forks[first..grid.cells[lower].first_row].find_min_by(column => column)
    else panic("an enclosure's positions have no row in common")
  row = first + earliest
  @tracks[row] += 1
  :bridge(Bridge { row, track: @tracks[row] - 1 })
}

// Short spans get the inner lanes, so that long ones go around them. Lanes alternate between the
// sides, so that two interleaved enclosures don't have to cross.
fn Routing.assign_lanes(edit self, grid: Grid) {
  var spans = List<Span>()
  for index, route in @routes { spans.append(spans_of(grid, index, route)) }
  spans.sort_by(span => span.last_row - span.first_row)

  var occupants = Map<Int, List<List<Span>>>()
  for span in spans {
    edit lanes = occupants.get_or_insert(span.column, [])
    free = lanes.find_where(taken => not taken.any(other => other.overlaps(span))) else lanes.size
    if free == lanes.size { lanes.push([]) }
    lanes[free].push(span)

    lane = Lane { side: if free % 2 == 0 { :left } else { :right }, depth: free / 2 }
    @routes[span.route].lanes[span.column] = lane
    count = max(@lane_count(span.column, lane.side), lane.depth + 1)
    @lane_counts[(span.column, lane.side)] = count
  }
}

// A route has one lane in each column where it needs any, from its first use to its last.
fn spans_of(grid: Grid, index: Size, route: Route) -> List<Span> {
  var spans = Map<Int, Span>()
  for at, link in route.links {
    upper = grid.cells[route.stops[at]]
    lower = grid.cells[route.stops[at + 1]]
    legs: List<(Size, Size, Size)> = match link {
      :direct => []
      :detour => [(upper.column, upper.first_row, lower.last_row)]
      :bridge(bridge) => [
        (upper.column, upper.first_row, bridge.row + 1),
        (lower.column, bridge.row, lower.last_row),
      ]
    }

    for (column, first_row, last_row) in legs {
      edit span = spans.get_or_insert(column, Span { route: index, column, first_row, last_row })
      span.last_row = max(span.last_row, last_row)
    }
  }

  spans.values()
}

fn Span.overlaps(self, other: Span) -> Bool {
  @first_row <= other.last_row and other.first_row <= @last_row
}
