import ./drawing {
  Drawing, Spot, Tag, crosses_itself, distance_to_edge, is_inside, read_svg, run_together,
}
import ./helpers { analyze, path_to, short_effort }
import ./model

fn solved(source: Str) -> Drawing {
  analysis = analyze(source)
  read_svg(draw(analysis, Solution.new(analysis)))
}

fn drawn(source: Str) -> Drawing { read_svg(draw(analyze(source))) }

test "the picture has each of the model's plays once, with its scores and dimming" (seed: Int) {
  sample = model.drawable(seed)
  picture = drawn(sample.source())
  expect picture.plays == Map.of(sample.plays, play => (play.actions, play.scores))
  for path, _ in picture.positions {
    for action in sample.actions_at(path) {
      expect picture.dimmed.has(path + [action]) == sample.is_dimmed(path, action)
    }
  }
}

test "only a dimmed branch has a note, which names the first action that beats it" (seed: Int) {
  sample = model.drawable(seed)
  for path, branch in drawn(sample.source()).branches {
    better = sample.first_better(path[..path.size - 1], path[path.size - 1])
    expect branch.note?.text == better.map(alternative => "worse than {alternative}")
  }
}

test "just habits and chance's turns with odds show percentages, which are the model's" (
  seed: Int,
) {
  sample = model.drawable(seed).with_odds(seed).with_habits(seed)
  for path, branch in drawn(sample.source()).branches {
    (odds, total) = sample.odds_of(path)
    tenths = (2000 * odds + total) / (2 * total)
    from = path[..path.size - 1]
    is_shown = if sample.chooser(from) is none {
      sample.has_odds_at(from)
    } else {
      sample.has_habit_at(from)
    }

    expected: Text? = if is_shown { "{tenths / 10}.{tenths % 10}%" } else { none }
    expect branch.percentage?.text == expected
  }
}

test "a percentage is out of what's available, on lines with odds or without" {
  picture = drawn("""
    players Ann
    turn coin: chance
      heads, tails: seen by Ann
    turn card: chance
      ace, king: seen by Ann
      joker if coin is heads: seen by Ann: odds 14
    score 0
    """)
  shown =
    picture.branches.filter_map((path, branch) => "{path.join(" ")} {try branch.percentage?.text}")
  expect shown.sorted() == [
    "heads ace 6.3%", "heads joker 87.5%", "heads king 6.3%", "tails ace 50.0%", "tails king 50.0%",
  ]
}

test "a habit shows percentages, even where it's dimmed, and a free choice in its turn has none" {
  picture = drawn("""
    players Ann, Bob, Cy
    turn card: chance
      high, low: seen by Ann
    turn opening: Ann
      fold: seen by Bob
      bet if card is high: seen by Bob
      bet if card is low: seen by Bob: odds 2
    score 1, 0, -1 if opening is bet
    score 0, 1, -1
    """)
  shown =
    picture.branches.filter_map((path, branch) => "{path.join(" ")} {try branch.percentage?.text}")
  expect shown.sorted() == ["low bet 66.7%", "low fold 33.3%"]
  expect picture.dimmed.has(["low", "fold"])
}

test "a solved picture has the plan's share or chance's probability on every branch" (seed: Int) {
  sample = model.duel(seed, max_turns: 5)
  analysis = analyze(sample.source())
  solution = Solution.new(analysis)
  picture = read_svg(draw(analysis, solution))
  for index, position in analysis.tree.positions {
    for branch in position.branches {
      path = path_to(position) + [branch.action]
      (odds, total) = sample.odds_of(path)
      share = match analysis.enclosure_of.get(index) {
        some(enclosure) => solution.plan[enclosure].share(branch.action)
        none => Ratio.of(odds, total)
      }

      expect picture.branches[path].percentage?.text == share.to_percent()
    }
  }

  // All else is as it is without the plan.
  plain = drawn(sample.source())
  expect picture.plays == plain.plays and picture.dimmed == plain.dimmed
  expect enclosed(picture) == enclosed(plain) and plain.with_class("expected").is_empty()
}

test "a plan adds the free choices' percentages, and leaves the habits' as they were" (seed: Int) {
  source = model.duel(seed, max_turns: 5).with_solvable_habits(seed).source()
  with_plan = solved(source)
  for path, branch in drawn(source).branches {
    shown = with_plan.branches[path].percentage else panic("{path} has no percentage")
    if branch.percentage is some(before) { expect shown.text == before.text }
  }
}

test "each expected score is under its player's scores" {
  picture = solved("""
    players Ann, Bob
    turn coin: chance
      heads, tails: seen by nobody: odds 2, 1
    score 1, -20 if coin is heads
    score 0, 0
    """)
  expected = picture.with_class("expected")
  expect expected.map(tag => tag.text) == ["+0.667", "−13.333"]
  for _, row in picture.scores {
    for player, score in row {
      expect expected[player].get("x") == score.get("x")
      expect expected[player].style("text-anchor") == "end"
      expect expected[player].number("y") > score.number("y")
    }
  }
}

test "odds change no enclosure, number, dimming or order" (seed: Int, has_habits: Bool) {
  sample = model.drawable(seed)
  with_odds = sample.with_odds(seed)
  changed = if has_habits { with_odds.with_habits(seed) } else { with_odds }
  (before, after) = (drawn(sample.source()), drawn(changed.source()))
  expect enclosed(after) == enclosed(before) and after.dimmed == before.dimmed
  for path, branch in after.branches { expect branch.to.y == before.branches[path].to.y }
  for path, spot in after.positions {
    expect after.key_at(spot) == before.key_at(before.positions[path])
  }
}

test "a dimmed branch is pale, and any other has its mover's full color" (seed: Int) {
  picture = drawn(model.drawable(seed).source())
  for _, branch in picture.branches {
    if branch.is_dimmed {
      expect 190 < branch.line.lightness("stroke") < 235  // It can still be seen against white.
      expect 140 < branch.label.lightness("fill") < 190
    } else {
      expect branch.line.style("stroke") == color_at(picture, branch.from)
      expect branch.line.lightness("stroke") < 130 and branch.label.lightness("fill") < 60
    }
  }
}

// Chance's marker is a ring, and a player's is filled.
fn color_at(picture: Drawing, spot: Spot) -> Text {
  marker = picture.markers[spot]
  if marker.get("fill") == "white" { marker.get("stroke") } else { marker.get("fill") }
}

test "each position is under its mover's name and color, and its turn's name" (seed: Int) {
  sample = model.drawable(seed)
  picture = drawn(sample.source())
  headings = picture.headings()
  var movers = Map<Text, Text>(), columns = Set<Int>()
  for path, spot in picture.positions {
    heading = headings.last_where(heading => heading.name.number("x") <= spot.x)
      else panic("{path} has no heading")
    expect spot.x - heading.name.number("x") < 20
    expect heading.name.text == model.name_of(sample.chooser(path))
    expect heading.caption.text == "t{sample.step_at(path)}"
    expect heading.name.style("fill") == color_at(picture, spot)

    // No two movers share a color.
    expect movers.get_or_insert(color_at(picture, spot), heading.name.text) == heading.name.text
    columns.add(spot.x)
  }

  expect headings.size == columns.size + sample.player_count
}

test "each score is under its player's name, with its digits in line" (seed: Int) {
  picture = drawn(model.drawable(seed).source())
  headings = picture.headings().filter(heading => heading.caption.text == "score")
  for player, heading in headings {
    expect heading.name.text == model.name_of(player)
    expect heading.name.style("fill") == palette.color(:player(player))
    var decimals = Set<Int>()
    for _, row in picture.scores {
      expect row.size == headings.size
      expect row[player].get("x") == heading.name.get("x")
      expect row[player].style("text-anchor") == "end"
      decimals.add(row[player].text.cut('.').1?.size else 0)
    }

    expect decimals.size == 1
  }

  expect not headings.is_empty()
}

test "each player's scores are in one column" {
  picture = drawn(
    "players Ann, Bob\nturn t: Ann\n  a, b: seen by Bob\nscore 1, -100 if t is a\nscore 25, 3"
  )
  expect Set.of(picture.with_class("score").map(tag => tag.number("x"))).size == 2
}

test "the title is drawn as it was written" {
  picture =
    drawn("title Liar's dice, round #1\nplayers Ann\nturn t: chance\n  a: seen by Ann\nscore 1")
  expect picture.with_class("title").map(tag => tag.text) == ["Liar&#39;s dice, round #1"]
}

test "names can't break the markup" {
  svg = draw(
    Analysis.new("title <a>&\u{1}\nplayers <b>\nturn <c>: <b>\n  <d>: seen by nobody\nscore 1")
  )
  expect svg.contains("&lt;a&gt;&amp;\u{fffd}")
  expect not svg.contains(each("<a>", "<b>", "<c>", "<d>"))
}

// Lists the paths of the positions inside each outline, and expects no outline to touch a marker,
// cross itself or run along another.
fn enclosed(picture: Drawing) -> List<List<List<Text>>> {
  outlines = picture.outlines()
  for index, polygon in outlines {
    expect not outlines[..index].any(other => run_together(polygon, other))
  }

  groups = outlines.map(polygon => {
    expect not crosses_itself(polygon)
    for _, spot in picture.positions { expect distance_to_edge(polygon, spot) > F64(marker_radius) }
    picture.positions.keys().filter(path => is_inside(polygon, picture.positions[path])).sorted()
  })

  groups.sorted()
}

test "each outline surrounds exactly one of the model's groups of look-alikes" (seed: Int) {
  sample = model.drawable(seed)
  groups = sample.look_alikes.values().filter(group => group.size > 1)
  expect enclosed(drawn(sample.source())) == groups.map(group => group.sorted()).sorted()
}

// Without the search, enclosures have far more positions to get past.
test "in the written order, each outline surrounds exactly one group of look-alikes" (seed: Int) {
  sample = model.drawable(seed)
  groups = sample.look_alikes.values().filter(group => group.size > 1)
  picture = read_svg(draw(Analysis.new(sample.source(), effort: 0)))
  expect enclosed(picture) == groups.map(group => group.sorted()).sorted()
}

test "each outline surrounds exactly one group, even in a game where many change columns" {
  set_time_limit(120s)
  var with_several_bridges = 0
  for seed in 0..150 {
    sample = model.sample(seed, :tangled, max_turns: 7)
    groups = sample.look_alikes.values().filter(group => group.size > 1)
    analysis = Analysis.new(sample.source(), effort: if seed % 3 == 0 { short_effort } else { 0 })
    expect enclosed(read_svg(draw(analysis))) == groups.map(group => group.sorted()).sorted()
    if Layout.new(analysis).routing.tracks.any(count => count > 1) { with_several_bridges += 1 }
  }

  expect with_several_bridges >= 10
}

test "the picture has no more breaks than it would in the written order" (seed: Int) {
  source = model.drawable(seed).source()
  expect drawn(source).breaks() <= read_svg(draw(Analysis.new(source, effort: 0))).breaks()
}

test "each outline is dashed, in the color of the player who is choosing" (seed: Int) {
  picture = drawn(model.drawable(seed).source())
  outlines = picture.with_class("enclosure")
  for index, polygon in picture.outlines() {
    outline = outlines[index]
    lengths = outline.style("stroke-dasharray").words().map(word => word.to_int() else 0)
    expect lengths.size == 2 and lengths.all(length => 2 <= length <= 10)
    expect outline.style("stroke-width").to_float() is some(width) and width >= 1.0
    expect outline.lightness("fill") > 190
    for spot, _ in picture.markers {
      if is_inside(polygon, spot) { expect outline.style("stroke") == color_at(picture, spot) }
    }
  }
}

test "enclosures that each span two turns, in opposite orders, are both drawn" {
  picture = drawn("""
    players Ann, Bob
    turn first: chance
      ann, bob: seen by nobody
    turn ann early: Ann if first is ann
      a: seen by nobody
    turn bob late: Bob if first is ann
      b: seen by nobody
    turn bob early: Bob if first is bob
      b: seen by nobody
    turn ann late: Ann if first is bob
      a: seen by nobody
    score 0, 0
    """)
  expect enclosed(picture) == [[["ann"], ["bob", "b"]], [["ann", "a"], ["bob"]]]
}

test "just the look-alikes share a number, and the key says what they have seen" (seed: Int) {
  sample = model.drawable(seed)
  picture = drawn(sample.source())
  var groups = Map<Text, List<List<Text>>>()
  for path, spot in picture.positions {
    entry = picture.key_at(spot)
    expect entry?.1 == sample.knowledge(path)
    if entry is some((number, _)) { groups.get_or_insert(number, []).push(path) }
  }

  expect groups.values().map(group => group.sorted()).sorted()
    == sample.look_alikes.values().map(group => group.sorted()).sorted()
}

test "the key says what the player has seen, and no more" {
  picture = drawn("""
    players Ann, Bob
    turn card: chance
      ace: seen by Bob as a card
    turn opening: Ann
      bet: seen by Bob
    turn reply: Bob
      call: seen by Ann
    score 0, 0
    """)
  expect picture.key_at(picture.positions[["ace"]]) == ("1", "Ann has seen nothing")
  expect picture.key_at(picture.positions[["ace", "bet"]])
    == ("2", "Bob has seen a card (chance), then bet (Ann)")
}

test "no outline is painted over a branch, and no branch over a position" (seed: Int) {
  picture = drawn(model.drawable(seed).source())
  last_outline = picture.with_class("enclosure").last()?.order else 0
  first_marker = picture.with_class("position")[0].order
  branches = picture.branches.values().sorted_by(branch => branch.line.order)
  expect branches.all(branch => last_outline < branch.line.order < first_marker)

  // Branches share their first stretch of line, which mustn't look dimmed.
  expect branches.map(branch => not branch.is_dimmed).is_sorted()
}

// The room that something takes, from the page's corner.
data Area { left: Int, top: Int, right: Int, bottom: Int }

fn Area.overlaps(self, other: Area) -> Bool {
  @left < other.right and other.left < @right and @top < other.bottom and other.top < @bottom
}

fn Area.contains(self, other: Area) -> Bool {
  @left <= other.left and other.right <= @right and @top <= other.top and other.bottom <= @bottom
}

// A circle's area, or a line of text's. A marker's white number is part of its circle.
fn area_of(tag: Tag) -> Area? {
  var area = Area { left: 0, top: 0, right: 0, bottom: 0 }
  if tag.source.starts_with("circle ") {
    (x, y, radius) = (tag.number("cx"), tag.number("cy"), tag.number("r"))
    area = Area { left: x - radius, top: y - radius, right: x + radius, bottom: y + radius }
  } else if tag.source.starts_with("text ") and tag.get("fill") != "white" {
    font = Font.all.first_where(font => "{font.size}" == tag.style("font-size"))
      else panic("{tag.source} has no font")
    (x, y, width) = (tag.get("x").to_int() else 0, tag.number("y"), font.width(tag.text))
    left = if tag.style("text-anchor") == "end" { x - width } else { x }
    area = Area { left, top: y - font.size * 3 / 4, right: left + width, bottom: y + font.size / 4 }
  } else {
    return none
  }

  shift = tag.style("transform").trim_prefix("translate(").trim_suffix(")")
  [dx, dy] = shift.words().filter_map(word => word.to_int()) else return area
  Area {
    left: area.left + dx,
    top: area.top + dy,
    right: area.right + dx,
    bottom: area.bottom + dy,
  }
}

fn expect_legible(picture: Drawing) {
  svg = picture.tags[0]
  page = Area { left: 0, top: 0, right: svg.number("width"), bottom: svg.number("height") }
  expect svg.get("viewBox") == "0 0 {page.right} {page.bottom}"
  areas = picture.tags.filter_map(area_of).sorted_by(area => area.top)
  for index, area in areas {
    expect page.contains(area)
    for other in areas[index + 1..] {
      if other.top >= area.bottom { break }
      expect not area.overlaps(other)
    }
  }
}

test "all the words and markers are on the page, and none overlap" (seed: Int) {
  expect_legible(drawn(model.drawable(seed).source()))
}

test "with odds, all the words and markers are on the page, and none overlap" (seed: Int) {
  expect_legible(drawn(model.drawable(seed).with_odds(seed).source()))
}

test "with habits, all the words and markers are on the page, and none overlap" (seed: Int) {
  expect_legible(drawn(model.drawable(seed).with_habits(seed).source()))
}

test "with a plan, all the words and markers are on the page, and none overlap" (seed: Int) {
  expect_legible(solved(model.duel(seed, max_turns: 5).source()))
}

test "there's room for any one name to be very long" {
  long = each("TITLE", "ANN", "TURN", "WORSE", "BETTER", "DISGUISE", "1000")
  source = """
    title TITLE
    players ANN, Bob
    turn TURN: ANN
      WORSE, BETTER: seen by Bob as DISGUISE
    turn reply: Bob
      call: seen by nobody
    score 0, 0 if TURN is WORSE
    score 1, 1000
    """
  longer = if long == "1000" { "8000000000000.000001" } else { long.repeat(30) }
  expect_legible(drawn(source.replace(long, longer)))
  expect_legible(solved(source.replace(long, longer)))
}
