// Reads a picture back as a person would: by following its lines from the root.

// `text` is what follows the tag, up to the next one.
pub data Tag { source: Text, text: Text }

pub data Spot { x: Int, y: Int }

pub data DrawnBranch { from: Spot, to: Spot, action: Text, is_dimmed: Bool }

pub data Drawing {
  tags: List<Tag>,
  positions: Map<List<Text>, Spot>,   // by the actions that lead there
  plays: Map<List<Text>, List<Int>>,  // the scores in millionths, by the same
  dimmed: Set<List<Text>>,
}

pub fn Tag.get(self, attribute: Str) -> Text {
  rest = @source.cut_text(" {attribute}=\"").1 else return ""
  rest.cut('"').0
}

pub fn Tag.number(self, attribute: Str) -> Int { to_number(@get(attribute)) }

fn to_number(text: Str) -> Int {
  text.replace("−", "-").to_int() else panic("{text} isn't a number")
}

fn millionths(score: Str) -> Int {
  (whole, fraction) = score.cut('.')
  to_number(whole + (fraction else "").pad_end(6, '0'))
}

pub fn Drawing.with_class(self, class: Str) -> List<Tag> {
  @tags.filter(tag => tag.get("class") == class)
}

pub fn read_svg(svg: Str) -> Drawing {
  tags = svg.split('<').filter_map(piece => {
    (source, text) = piece.cut('>')
    Tag { source, text: try text }
  })

  var branches = List<DrawnBranch>()
  for index, tag in tags {
    if not tag.get("class").ends_with("branch") { continue }
    path = tags[index + 1].get("d").words().list()
    branches.push(DrawnBranch {
      from: Spot { x: to_number(path[1]), y: to_number(path[2]) },
      to: Spot { x: to_number(path[path.size - 1]), y: to_number(path[path.size - 3]) },
      action: tags[index + 2].text,
      is_dimmed: tag.get("class") == "dimmed branch",
    })
  }

  var drawing = Drawing { tags, positions: Map(), plays: Map(), dimmed: Set() }
  scores = drawing.with_class("score")
  spots =
    drawing.with_class("position").map(tag => Spot { x: tag.number("cx"), y: tag.number("cy") })
  root = spots.min_by(spot => spot.x) else panic("a picture has a root")
  var waiting: List<(List<Text>, Spot)> = [([], root)]
  while waiting.pop() is some((path, spot)) {
    expect not drawing.positions.has(path) and not drawing.plays.has(path)
    if not spots.has(spot) {
      beside = scores.filter(tag => (tag.number("y") - spot.y).abs() < 8)
      drawing.plays[path] =
        beside.sorted_by(tag => tag.number("x")).map(tag => millionths(tag.text))
      continue
    }

    drawing.positions[path] = spot
    for branch in branches {
      if branch.from != spot { continue }
      waiting.push((path + [branch.action], branch.to))
      if branch.is_dimmed { drawing.dimmed.add(path + [branch.action]) }
    }
  }

  // Nothing is drawn that the root doesn't lead to.
  expect drawing.positions.size == spots.size
  expect drawing.positions.size + drawing.plays.size == branches.size + 1
  drawing
}

// Each enclosure's outline as a polygon, with its arcs cut straight.
pub fn Drawing.outlines(self) -> List<List<Spot>> {
  @with_class("enclosure").map(tag => {
    words = tag.get("d").words().list()
    expect words.last() == "Z" and words.count(word => word == "M") == 1
    var polygon = List<Spot>()
    for at in 1..words.size {
      if words[at] is "L" | "A" | "Z" {
        polygon.push(Spot { x: to_number(words[at - 2]), y: to_number(words[at - 1]) })
      }
    }

    polygon
  })
}

// Counts how often the polygon crosses a ray that goes right from the spot.
pub fn is_inside(polygon: [Spot], spot: Spot) -> Bool {
  var crossings = 0
  for at, from in polygon {
    to = polygon[(at + 1) % polygon.size]
    if (from.y > spot.y) == (to.y > spot.y) { continue }
    x = F64(from.x) + F64(to.x - from.x) * F64(spot.y - from.y) / F64(to.y - from.y)
    if x > F64(spot.x) { crossings += 1 }
  }

  crossings % 2 == 1
}

// The distance from the spot to the nearest point of the polygon's edge.
pub fn distance_to_edge(polygon: [Spot], spot: Spot) -> F64 {
  var nearest = F64.infinity()
  for at, from in polygon {
    to = polygon[(at + 1) % polygon.size]
    if to == from { continue }
    (dx, dy) = (F64(to.x - from.x), F64(to.y - from.y))
    (px, py) = (F64(spot.x - from.x), F64(spot.y - from.y))
    along = ((px * dx + py * dy) / (dx * dx + dy * dy)).clamp(0.0, 1.0)
    nearest = min(nearest, ((px - along * dx).powi(2) + (py - along * dy).powi(2)).sqrt())
  }

  nearest
}

// The number in the marker at this position, and what the key says about it.
pub fn Drawing.key_at(self, spot: Spot) -> (Text, Text)? {
  marker = try @tags.find_where(tag => {
    tag.get("class") == "position"
      and tag.get("fill") != "white"
      and Spot { x: tag.number("cx"), y: tag.number("cy") } == spot
  })

  number = @tags[marker + 1].text
  for index, tag in @tags {
    if tag.get("class") == "key" and @tags[index + 1].text == number {
      return (number, @tags[index + 3].text)
    }
  }

  panic("{number} isn't in the key")
}
