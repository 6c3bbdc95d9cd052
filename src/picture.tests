import ./drawing { Drawing, distance_to_edge, is_inside, read_svg }
import ./model

// A short search is enough to shuffle the branches.
fn drawn(source: Str) -> Drawing { read_svg(draw(Analysis.new(source, effort: 30_000))) }

test "the picture has each of the model's plays once, with its scores and dimming" (seed: Int) {
  sample = model.drawable(seed)
  picture = drawn(sample.source())
  expect picture.plays == Map.of(sample.plays, play => (play.actions, play.scores))
  for path, _ in picture.positions {
    for action in sample.actions_at(path) {
      expect picture.dimmed.has(path + [action]) == sample.is_dimmed(path, action)
    }
  }
}

test "each player's scores are in one column" {
  picture = drawn(
    "players Ann, Bob\nturn t: Ann\n  a, b: seen by Bob\nscore 1, -100 if t is a\nscore 25, 3"
  )
  expect Set.of(picture.with_class("score").map(tag => tag.number("x"))).size == 2
}

test "names can't break the markup" {
  svg = draw(
    Analysis.new("title <a>&\u{1}\nplayers <b>\nturn <c>: <b>\n  <d>: seen by nobody\nscore 1")
  )
  expect svg.contains("&lt;a&gt;&amp;\u{fffd}")
  expect not svg.contains(each("<a>", "<b>", "<c>", "<d>"))
}

// Lists the paths of the positions inside each outline, and expects no outline to touch a marker.
fn enclosed(picture: Drawing) -> List<List<List<Text>>> {
  groups = picture.outlines().map(polygon => {
    for _, spot in picture.positions { expect distance_to_edge(polygon, spot) > F64(marker_radius) }
    picture.positions.keys().filter(path => is_inside(polygon, picture.positions[path])).sorted()
  })

  groups.sorted()
}

test "each outline surrounds exactly one of the model's groups of look-alikes" (seed: Int) {
  sample = model.drawable(seed)
  groups = sample.look_alikes.values().filter(group => group.size > 1)
  expect enclosed(drawn(sample.source())) == groups.map(group => group.sorted()).sorted()
}

test "enclosures that each span two turns, in opposite orders, are both drawn" {
  picture = drawn("""
    players Ann, Bob
    turn first: chance
      ann, bob: seen by nobody
    turn ann early: Ann if first is ann
      a: seen by nobody
    turn bob late: Bob if first is ann
      b: seen by nobody
    turn bob early: Bob if first is bob
      b: seen by nobody
    turn ann late: Ann if first is bob
      a: seen by nobody
    score 0, 0
    """)
  expect enclosed(picture) == [[["ann"], ["bob", "b"]], [["ann", "a"], ["bob"]]]
}

test "two positions have the same number exactly when they look alike" (seed: Int) {
  sample = model.drawable(seed)
  picture = drawn(sample.source())
  var groups = Map<Text, List<List<Text>>>()
  for path, spot in picture.positions {
    if picture.key_at(spot) is some((number, _)) { groups.get_or_insert(number, []).push(path) }
  }

  expect groups.values().map(group => group.sorted()).sorted()
    == sample.look_alikes.values().map(group => group.sorted()).sorted()
}

test "the key says what the player has seen, and no more" {
  picture = drawn("""
    players Ann, Bob
    turn card: chance
      ace: seen by Bob as a card
    turn opening: Ann
      bet: seen by Bob
    turn reply: Bob
      call: seen by Ann
    score 0, 0
    """)
  expect picture.key_at(picture.positions[["ace"]]) == ("1", "Ann has seen nothing")
  expect picture.key_at(picture.positions[["ace", "bet"]])
    == ("2", "Bob has seen a card (chance), then bet (Ann)")
}
