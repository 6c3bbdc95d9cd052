// Turns an enclosure's route into one closed line with rounded corners.
import ./layout { Extent, Layout, Point, clearance }
import ./routes { Route }

// An enclosure is a stack of slabs. Each one starts where the one above it ends, and they overlap
// from side to side, so the stack is one piece with no holes.
data Slab { top: Int, across: Extent }

// Returns SVG path data.
pub fn path(layout: Layout, route: Route) -> Text {
  bottom = layout.center(route.stops[route.stops.size - 1]).y + clearance
  rounded(corners(slabs_of(layout, route), bottom))
}

fn slabs_of(layout: Layout, route: Route) -> List<Slab> {
  var slabs = List<Slab>()
  for at, stop in route.stops {
    center = layout.center(stop)
    around = Extent { low: center.x - clearance, high: center.x + clearance }

    // At a position where the enclosure comes from its lane or goes to it, it reaches across.
    comes_from_lane = at > 0 and route.links[at - 1] != :direct
    goes_to_lane = at < route.links.size and route.links[at] != :direct
    across = if comes_from_lane or goes_to_lane {
      hull(around, lane_beside(layout, route, stop))
    } else {
      around
    }

    slabs.push(Slab { top: center.y - clearance, across })

    link = route.links.get(at) else break
    onward = if goes_to_lane { lane_beside(layout, route, stop) } else { around }
    slabs.push(Slab { top: center.y + clearance, across: onward })
    if link is :bridge(bridge) {
      down = layout.bridge_extent(bridge)
      next_lane = lane_beside(layout, route, route.stops[at + 1])
      slabs.push(Slab { top: down.low, across: hull(onward, next_lane) })
      slabs.push(Slab { top: down.high, across: next_lane })
    }
  }

  slabs
}

fn lane_beside(layout: Layout, route: Route, stop: Size) -> Extent {
  column = layout.grid.cells[stop].column
  layout.lane_extent(column, route.lanes[column])
}

fn hull(first: Extent, second: Extent) -> Extent {
  Extent { low: min(first.low, second.low), high: max(first.high, second.high) }
}

// Goes clockwise: down the right side, and then up the left.
fn corners(slabs: [Slab], bottom: Int) -> List<Point> {
  right = side(slabs, bottom, across => across.high)
  left = side(slabs, bottom, across => across.low)
  right + left.reversed()
}

fn side(slabs: [Slab], bottom: Int, edge: fn(Extent) -> Int) -> List<Point> {
  var x = edge(slabs[0].across)
  var points: List<Point> = [Point { x, y: slabs[0].top }]
  for slab in slabs {
    if edge(slab.across) == x { continue }
    points.push(Point { x, y: slab.top })
    x = edge(slab.across)
    points.push(Point { x, y: slab.top })
  }

  points.push(Point { x, y: bottom })
  points
}

// Each corner is a right angle, which becomes the largest quarter circle that has room.
fn rounded(points: [Point]) -> Text {
  var path = ""
  for at, corner in points {
    before = points[(at + points.size - 1) % points.size]
    after = points[(at + 1) % points.size]
    radius = min(clearance, min(distance(before, corner), distance(corner, after)) / 2)
    start = toward(corner, before, radius)
    end = toward(corner, after, radius)
    turn = (corner.x - start.x) * (end.y - corner.y) - (corner.y - start.y) * (end.x - corner.x)
    sweep = if turn > 0 { 1 } else { 0 }
    command = if at == 0 { "M" } else { "L" }
    path.add("{command} {start.x} {start.y} A {radius} {radius} 0 0 {sweep} {end.x} {end.y} ")
  }

  path + "Z"
}

fn distance(from: Point, to: Point) -> Int { (to.x - from.x).abs() + (to.y - from.y).abs() }

fn toward(from: Point, to: Point, length: Int) -> Point {
  Point { x: from.x + (to.x - from.x).sign() * length, y: from.y + (to.y - from.y).sign() * length }
}
