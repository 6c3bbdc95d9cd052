import ./analysis { Analysis }

fn routing_of(source: Str) -> Routing {
  analysis = Analysis.new(source, effort: 0)
  Routing.new(Grid.new(analysis.tree), analysis.enclosures)
}

fn bobs_routes(openings: Str) -> List<Route> {
  routes = routing_of("""
    players Ann, Bob
    turn card: chance
      low, high: seen by Ann
    turn opening: Ann
      {openings}: seen by Bob
    turn reply: Bob
      call, fold: seen by Ann
    score 0, 0
    """).routes
  routes.filter(route => route.stops.size > 1)
}

test "neighbors are joined directly" {
  expect bobs_routes("bet") == [Route { stops: [2, 4], links: [:direct], lanes: Map() }]
}

test "interleaved enclosures take lanes on alternate sides" {
  routes = bobs_routes("check, bet, shove")
  expect routes.all(route => route.links == [:detour])
  expect routes.map(route => route.lanes[2]) == [
    Lane { side: :left, depth: 0 },
    Lane { side: :right, depth: 0 },
    Lane { side: :left, depth: 1 },
  ]
}

const ambush: [u8] = embed "../examples/ambush.game"

test "an enclosure changes columns where its positions' plays part" {
  routing = routing_of(ambush.utf8_lossy())
  expect routing.routes[0].links == [:bridge(Bridge { row: 3, track: 0 }), :direct]
  expect routing.tracks == [0, 0, 0, 1, 0, 0, 0, 0]
}
