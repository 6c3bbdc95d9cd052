import ./drawing { Drawing, Spot, distance_to_edge, is_inside, read_svg }
import ./model

// A short search is enough to shuffle the branches.
fn drawn(source: Str) -> Drawing { read_svg(draw(Analysis.new(source, effort: 30_000))) }

test "the picture has each of the model's plays once, with its scores and dimming" (seed: Int) {
  sample = model.drawable(seed)
  picture = drawn(sample.source())
  expect picture.plays == Map.of(sample.plays, play => (play.actions, play.scores))
  for path, _ in picture.positions {
    for action in sample.actions_at(path) {
      expect picture.dimmed.has(path + [action]) == sample.is_dimmed(path, action)
    }
  }
}

test "only a dimmed branch has a note, which names the first action that beats it" (seed: Int) {
  sample = model.drawable(seed)
  for path, branch in drawn(sample.source()).branches {
    better = sample.first_better(path[..path.size - 1], path[path.size - 1])
    expect branch.note?.text == better.map(alternative => "worse than {alternative}")
  }
}

test "a dimmed branch is pale, and any other has its mover's full color" (seed: Int) {
  picture = drawn(model.drawable(seed).source())
  for _, branch in picture.branches {
    if branch.is_dimmed {
      expect 190 < branch.line.lightness("stroke") < 235  // It can still be seen against white.
      expect 140 < branch.label.lightness("fill") < 190
    } else {
      expect branch.line.style("stroke") == color_at(picture, branch.from)
      expect branch.line.lightness("stroke") < 130 and branch.label.lightness("fill") < 60
    }
  }
}

// Chance's marker is a ring, and a player's is filled.
fn color_at(picture: Drawing, spot: Spot) -> Text {
  marker = picture.markers[spot]
  if marker.get("fill") == "white" { marker.get("stroke") } else { marker.get("fill") }
}

test "each position is under its mover's name and color, and its turn's name" (seed: Int) {
  sample = model.drawable(seed)
  picture = drawn(sample.source())
  headings = picture.headings()
  var movers = Map<Text, Text>(), columns = Set<Int>()
  for path, spot in picture.positions {
    heading = headings.last_where(heading => heading.name.number("x") <= spot.x)
      else panic("{path} has no heading")
    expect spot.x - heading.name.number("x") < 20
    expect heading.name.text == model.name_of(sample.chooser(path))
    expect heading.caption.text == "t{sample.step_at(path)}"
    expect heading.name.style("fill") == color_at(picture, spot)

    // No two movers share a color.
    expect movers.get_or_insert(color_at(picture, spot), heading.name.text) == heading.name.text
    columns.add(spot.x)
  }

  expect headings.size == columns.size + sample.player_count
}

test "each score is under its player's name, with its digits in line" (seed: Int) {
  picture = drawn(model.drawable(seed).source())
  headings = picture.headings().filter(heading => heading.caption.text == "score")
  for player, heading in headings {
    expect heading.name.text == model.name_of(player)
    expect heading.name.style("fill") == palette.color(:player(player))
    var decimals = Set<Int>()
    for _, row in picture.scores {
      expect row.size == headings.size
      expect row[player].get("x") == heading.name.get("x")
      expect row[player].style("text-anchor") == "end"
      decimals.add(row[player].text.cut('.').1?.size else 0)
    }

    expect decimals.size == 1
  }

  expect not headings.is_empty()
}

test "each player's scores are in one column" {
  picture = drawn(
    "players Ann, Bob\nturn t: Ann\n  a, b: seen by Bob\nscore 1, -100 if t is a\nscore 25, 3"
  )
  expect Set.of(picture.with_class("score").map(tag => tag.number("x"))).size == 2
}

test "the title is drawn as it was written" {
  picture =
    drawn("title Liar's dice, round #1\nplayers Ann\nturn t: chance\n  a: seen by Ann\nscore 1")
  expect picture.with_class("title").map(tag => tag.text) == ["Liar&#39;s dice, round #1"]
}

test "names can't break the markup" {
  svg = draw(
    Analysis.new("title <a>&\u{1}\nplayers <b>\nturn <c>: <b>\n  <d>: seen by nobody\nscore 1")
  )
  expect svg.contains("&lt;a&gt;&amp;\u{fffd}")
  expect not svg.contains(each("<a>", "<b>", "<c>", "<d>"))
}

// Lists the paths of the positions inside each outline, and expects no outline to touch a marker.
fn enclosed(picture: Drawing) -> List<List<List<Text>>> {
  groups = picture.outlines().map(polygon => {
    for _, spot in picture.positions { expect distance_to_edge(polygon, spot) > F64(marker_radius) }
    picture.positions.keys().filter(path => is_inside(polygon, picture.positions[path])).sorted()
  })

  groups.sorted()
}

test "each outline surrounds exactly one of the model's groups of look-alikes" (seed: Int) {
  sample = model.drawable(seed)
  groups = sample.look_alikes.values().filter(group => group.size > 1)
  expect enclosed(drawn(sample.source())) == groups.map(group => group.sorted()).sorted()
}

test "each outline is dashed, in the color of the player who is choosing" (seed: Int) {
  picture = drawn(model.drawable(seed).source())
  outlines = picture.with_class("enclosure")
  for index, polygon in picture.outlines() {
    outline = outlines[index]
    lengths = outline.style("stroke-dasharray").words().map(word => word.to_int() else 0)
    expect lengths.size == 2 and lengths.all(length => 2 <= length <= 10)
    expect outline.style("stroke-width").to_float() is some(width) and width >= 1.0
    expect outline.lightness("fill") > 190
    for spot, _ in picture.markers {
      if is_inside(polygon, spot) { expect outline.style("stroke") == color_at(picture, spot) }
    }
  }
}

test "enclosures that each span two turns, in opposite orders, are both drawn" {
  picture = drawn("""
    players Ann, Bob
    turn first: chance
      ann, bob: seen by nobody
    turn ann early: Ann if first is ann
      a: seen by nobody
    turn bob late: Bob if first is ann
      b: seen by nobody
    turn bob early: Bob if first is bob
      b: seen by nobody
    turn ann late: Ann if first is bob
      a: seen by nobody
    score 0, 0
    """)
  expect enclosed(picture) == [[["ann"], ["bob", "b"]], [["ann", "a"], ["bob"]]]
}

test "just the look-alikes share a number, and the key says what they have seen" (seed: Int) {
  sample = model.drawable(seed)
  picture = drawn(sample.source())
  var groups = Map<Text, List<List<Text>>>()
  for path, spot in picture.positions {
    entry = picture.key_at(spot)
    expect entry?.1 == sample.knowledge(path)
    if entry is some((number, _)) { groups.get_or_insert(number, []).push(path) }
  }

  expect groups.values().map(group => group.sorted()).sorted()
    == sample.look_alikes.values().map(group => group.sorted()).sorted()
}

test "the key says what the player has seen, and no more" {
  picture = drawn("""
    players Ann, Bob
    turn card: chance
      ace: seen by Bob as a card
    turn opening: Ann
      bet: seen by Bob
    turn reply: Bob
      call: seen by Ann
    score 0, 0
    """)
  expect picture.key_at(picture.positions[["ace"]]) == ("1", "Ann has seen nothing")
  expect picture.key_at(picture.positions[["ace", "bet"]])
    == ("2", "Bob has seen a card (chance), then bet (Ann)")
}
