// Reads a picture back as a person would: by following its lines from the root.

// `text` is what follows the tag, up to the next one. `groups` has the tags around it, innermost
// first, and `order` is its place in the file, where a later tag is painted over an earlier one.
pub data Tag { source: Text, text: Text, groups: Text, order: Size }

pub data Spot { x: Int, y: Int }

// `percentage` is what follows the label, and `note` is what's written under the line.
pub data DrawnBranch {
  from: Spot,
  to: Spot,
  line: Tag,
  label: Tag,
  percentage: Tag?,
  note: Tag?,
  is_dimmed: Bool,
}

pub data Heading { name: Tag, caption: Tag }

pub data Drawing {
  tags: List<Tag>,
  markers: Map<Spot, Tag>,
  positions: Map<List<Text>, Spot> = Map(),        // by the actions that lead there
  branches: Map<List<Text>, DrawnBranch> = Map(),  // by the same, with their own
  scores: Map<List<Text>, List<Tag>> = Map(),      // from left to right
  plays: Map<List<Text>, List<Int>> = Map(),       // those scores, in millionths
  dimmed: Set<List<Text>> = Set(),
}

pub fn Tag.get(self, attribute: Str) -> Text { value_of(@source, attribute) }

// An attribute such as a color, which a tag inherits if it doesn't have its own.
pub fn Tag.style(self, attribute: Str) -> Text { value_of(@source + @groups, attribute) }

fn value_of(source: Str, attribute: Str) -> Text {
  rest = source.cut_text(" {attribute}=\"").1 else return ""
  rest.cut('"').0
}

// From 0 for black to 255 for white.
pub fn Tag.lightness(self, attribute: Str) -> Int {
  color = @style(attribute)
  rgb = color.trim_prefix("#").parse_digits(16) else panic("{color} isn't a color")
  Int((30 * (rgb >> 16) + 59 * ((rgb >> 8) & 0xff) + 11 * (rgb & 0xff)) / 100)
}

pub fn Tag.number(self, attribute: Str) -> Int { to_number(@get(attribute)) }

fn to_number(text: Str) -> Int {
  text.replace("−", "-").to_int() else panic("{text} isn't a number")
}

fn millionths(score: Str) -> Int {
  (whole, fraction) = score.cut('.')
  to_number(whole + (fraction else "").pad_end(6, '0'))
}

pub fn Drawing.with_class(self, class: Str) -> List<Tag> {
  @tags.filter(tag => tag.get("class") == class)
}

fn read_tags(svg: Str) -> List<Tag> {
  var tags = List<Tag>(), groups = List<Text>()
  for piece in svg.split('<') {
    (source, some(text)) = piece.cut('>') else continue
    if source is "/g" | "/svg" { _ = groups.pop() }
    tags.push(Tag { source, text, groups: groups.reversed().join(" "), order: tags.size })
    if source.cut(' ').0 is "g" | "svg" { groups.push(source) }
  }

  tags
}

// `tags` starts with those in the branch's group.
fn read_branch(group: Tag, tags: [Tag]) -> DrawnBranch {
  (line, label) = (tags[0], tags[1])
  percentage: Tag? = if tags[3].get("class") == "percentage" { tags[3] } else { none }
  next = tags[if percentage is none { 3 } else { 5 }]
  note: Tag? = if next.source == "/g" { none } else { next }
  path = line.get("d").words().list()
  from = Spot { x: to_number(path[1]), y: to_number(path[2]) }
  bend = Spot { x: to_number(path[path.size - 4]), y: to_number(path[path.size - 3]) }
  to = Spot { x: to_number(path[path.size - 1]), y: bend.y }

  // The words sit on the line's last, level stretch, so they can't be taken for another branch's.
  expect bend.x <= label.number("x") < to.x and 0 < to.y - label.number("y") < 8
  if percentage is some(after) {
    expect label.number("x") < after.number("x") < to.x and after.get("y") == label.get("y")
  }

  if note is some(below) {
    expect below.number("x") == label.number("x") and 8 < below.number("y") - to.y < 16
  }

  DrawnBranch {
    from,
    to,
    line,
    label,
    percentage,
    note,
    is_dimmed: group.get("class") == "dimmed branch",
  }
}

pub fn read_svg(svg: Str) -> Drawing {
  tags = read_tags(svg)
  var branches = List<DrawnBranch>(), markers = List<Tag>(), scores = List<(Int, Tag)>()
  for tag in tags {
    match tag.get("class") {
      "branch" | "dimmed branch" => branches.push(read_branch(tag, tags[tag.order + 1..]))
      "position" => markers.push(tag)
      "score" => scores.push((tag.number("y"), tag))
      else => {}
    }
  }

  spots = Map.of(markers, tag => (Spot { x: tag.number("cx"), y: tag.number("cy") }, tag))
  root = spots.keys().min_by(spot => spot.x) else panic("a picture has a root")
  var drawing = Drawing { tags, markers: spots }, waiting: List<(List<Text>, Spot)> = [([], root)]
  while waiting.pop() is some((path, spot)) {
    expect not drawing.positions.has(path) and not drawing.plays.has(path)
    if not drawing.markers.has(spot) {
      beside = scores.filter_map(((y, tag)) => if (y - spot.y).abs() < 8 { tag } else { none })
      drawing.scores[path] = beside.sorted_by(tag => tag.number("x"))
      drawing.plays[path] = drawing.scores[path].map(tag => millionths(tag.text))
      continue
    }

    drawing.positions[path] = spot
    for branch in branches {
      if branch.from != spot { continue }
      onward = path + [branch.label.text]
      waiting.push((onward, branch.to))
      drawing.branches[onward] = branch
      if branch.is_dimmed { drawing.dimmed.add(onward) }
    }
  }

  // Nothing is drawn that the root doesn't lead to.
  expect drawing.positions.size == markers.size
  expect drawing.positions.size + drawing.plays.size == branches.size + 1
  expect drawing.scores.values().sum(row => row.size) == scores.size
  drawing
}

// The bold names above the tree and the scores, from left to right, each with the line below it.
pub fn Drawing.headings(self) -> List<Heading> {
  above = @tags.filter(tag => tag.source.starts_with("text ") and tag.number("y") < 0)
  columns = above.sorted_by(tag => (tag.number("x"), tag.number("y")))
  columns.chunks(2).map(pair => {
    expect pair[0].get("x") == pair[1].get("x") and pair[0].style("font-weight") == "bold"
    Heading { name: pair[0], caption: pair[1] }
  })
}

// Each enclosure's outline as a polygon, with its arcs cut straight.
pub fn Drawing.outlines(self) -> List<List<Spot>> {
  @with_class("enclosure").map(tag => {
    words = tag.get("d").words().list()
    expect words.last() == "Z" and words.count(word => word == "M") == 1
    var polygon = List<Spot>()
    for at in 1..words.size {
      if words[at] is "L" | "A" | "Z" {
        polygon.push(Spot { x: to_number(words[at - 2]), y: to_number(words[at - 1]) })
      }
    }

    // Going clockwise around a shape makes four more right turns than left ones.
    expect words.count(word => word == "A") * 2 == polygon.size
    var right_turns = 0
    for at, word in words {
      if word == "A" {
        right_turns += if words[at + 5] == "1" { 1 } else { -1 }
      }
    }

    expect right_turns == 4
    polygon
  })
}

// Whether two of the polygon's edges cut through each other.
pub fn crosses_itself(polygon: [Spot]) -> Bool {
  for i, a in polygon {
    b = polygon[(i + 1) % polygon.size]
    for j in 0..i {
      (c, d) = (polygon[j], polygon[j + 1])
      if side(a, b, c) * side(a, b, d) < 0 and side(c, d, a) * side(c, d, b) < 0 { return true }
    }
  }

  false
}

// Whether the polygons share a stretch of edge, and don't just cross.
pub fn run_together(first: [Spot], second: [Spot]) -> Bool {
  for i, a in first {
    b = first[(i + 1) % first.size]
    for j, c in second {
      d = second[(j + 1) % second.size]
      if a.x == b.x == c.x == d.x and shared_length(a.y, b.y, c.y, d.y) > 0 { return true }
      if a.y == b.y == c.y == d.y and shared_length(a.x, b.x, c.x, d.x) > 0 { return true }
    }
  }

  false
}

fn shared_length(a: Int, b: Int, c: Int, d: Int) -> Int {
  min(max(a, b), max(c, d)) - max(min(a, b), min(c, d))
}

fn side(from: Spot, to: Spot, spot: Spot) -> Int {
  ((to.x - from.x) * (spot.y - from.y) - (to.y - from.y) * (spot.x - from.x)).sign()
}

// Counts how often the polygon crosses a ray that goes right from the spot.
pub fn is_inside(polygon: [Spot], spot: Spot) -> Bool {
  var crossings = 0
  for at, from in polygon {
    to = polygon[(at + 1) % polygon.size]
    if (from.y > spot.y) == (to.y > spot.y) { continue }
    x = F64(from.x) + F64(to.x - from.x) * F64(spot.y - from.y) / F64(to.y - from.y)
    if x > F64(spot.x) { crossings += 1 }
  }

  crossings % 2 == 1
}

// The distance from the spot to the nearest point of the polygon's edge.
pub fn distance_to_edge(polygon: [Spot], spot: Spot) -> F64 {
  var nearest = F64.infinity()
  for at, from in polygon {
    to = polygon[(at + 1) % polygon.size]
    if to == from { continue }
    (dx, dy) = (F64(to.x - from.x), F64(to.y - from.y))
    (px, py) = (F64(spot.x - from.x), F64(spot.y - from.y))
    along = ((px * dx + py * dy) / (dx * dx + dy * dy)).clamp(0.0, 1.0)
    nearest = min(nearest, ((px - along * dx).powi(2) + (py - along * dy).powi(2)).sqrt())
  }

  nearest
}

// The number in the marker at this position, and what the key says about it.
pub fn Drawing.key_at(self, spot: Spot) -> (Text, Text)? {
  marker = @markers[spot]
  if marker.get("fill") == "white" { return none }
  label = @tags[marker.order + 1]
  expect label.number("x") == spot.x and (label.number("y") - spot.y).abs() < 8
  number = label.text
  for index, tag in @tags {
    if @tags.get(index + 1)?.text == number and tag.get("class") == "key" {
      expect tag.get("fill") == marker.get("fill")
      expect (@tags[index + 3].number("y") - tag.number("cy")).abs() < 8
      return (number, @tags[index + 3].text)
    }
  }

  panic("{number} isn't in the key")
}

// Counts the times that the next position down with the same number isn't the next in its column.
pub fn Drawing.breaks(self) -> Int {
  var last_in_column = Map<Int, Spot>(), last_with_number = Map<Text, Spot>(), count = 0
  for spot in @markers.keys().sorted_by(spot => spot.y) {
    (number, _) = @key_at(spot) else continue
    if last_with_number.get(number) is some(last) and last_in_column.get(spot.x) != last {
      count += 1
    }

    last_in_column[spot.x] = spot
    last_with_number[number] = spot
  }

  count
}
