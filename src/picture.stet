// Draws an analyzed game as SVG.
import markup
import ./analysis { Analysis }
import ./game { Mover }
import ./key { Entry }
import ./layout { Layout, Point, clearance, dimming_note, row_height }
import ./outline
import ./palette
import ./ratio { Ratio }
import ./solution { Solution }
import ./tree { Branch }
import ./typography { Font, aligned_scores, expected_score }

const margin = 28
const title_height = 44
const heading_height = 44
const score_padding = 14
const expectation_height = 40
const expectation_caption = "expected"
const marker_radius = 9
const chance_radius = 6
const key_line_height = 24
const key_indent = 28
const key_gap = 24
const key_caption = "Positions with the same number look the same to the player who is choosing."

// A part of the picture, and how far right and down it reaches.
data Part { svg: Html, right: Int, bottom: Int }

pub fn draw(analysis: Analysis, solution: Solution? = none) -> Text {
  layout = Layout.new(analysis, is_solved: solution is not none)
  title = analysis.game.title else ""
  scores = score_table(analysis, layout, solution)
  entries = key.entries(analysis, layout.grid)
  key_part = key_table(entries, scores.right, scores.bottom + key_gap)
  top = margin + heading_height + if title.is_empty() { 0 } else { title_height }
  width = 2 * margin + max(max(scores.right, key_part.right), Font.title.width(title))
  height = top + key_part.bottom + margin
  svg: Html = """
    <svg xmlns="http://www.w3.org/2000/svg" width="{width}" height="{height}" viewBox="0 0 {width} {height}" font-family="Helvetica, Arial, sans-serif" font-size="{Font.body.size}" fill="{palette.ink}">
    <rect width="{width}" height="{height}" fill="white"/>
    <text class="title" x="{margin}" y="{margin + 18}" font-size="{Font.title.size}">{title}</text>
    <g transform="translate({margin} {top})">
    {scores.svg}{headings(analysis, layout)}{outlines(analysis, layout)}{branches(analysis, layout, solution)}{markers(analysis, layout, entries)}{key_part.svg}</g>
    </svg>

    """
  svg.xml()
}

// Has a column for each player, and stripes that lead the eye from each ending to its row.
fn score_table(analysis: Analysis, layout: Layout, solution: Solution?) -> Part {
  var svg: Html = "", right = layout.width
  for player, name in analysis.game.players {
    scores = aligned_scores(analysis.tree.endings.map(ending => ending.scores[player]))
    var width = Font.heading.width(name)
    for score in scores { width = max(width, Font.body.width(score)) }
    expected = solution.map(solved => expected_score(solved.appraisal.expected[player]))
    if expected is some(text) {
      width = max(width, max(Font.body.width(text), Font.note.width(expectation_caption)))
    }

    right += score_padding + max(width, Font.note.width("score"))
    svg.add(
      "<g text-anchor=\"end\">{heading(right, name, "score", palette.color(:player(player)))}"
    )
    for ending, score in scores {
      svg.add(
        "<text class=\"score\" x=\"{right}\" y=\"{layout.heights.endings[ending] + 4}\">{score}</text>\n"
      )
    }

    if expected is some(text) {
      svg.add(expectation(right, layout.heights.total, text, player))
    }

    svg.add("</g>\n")
  }

  right += score_padding
  var stripes: Html = ""
  for row in 0..layout.grid.rows.size by 2 {
    top = layout.heights.endings[layout.grid.rows[row]] - row_height / 2
    stripes.add(
      "<rect x=\"{layout.width}\" y=\"{top}\" width=\"{right - layout.width}\" height=\"{row_height}\"/>\n"
    )
  }

  Part {
    svg: "<g fill=\"{palette.stripe}\">\n{stripes}</g>\n{svg}",
    right,
    bottom: layout.heights.total + if solution is none { 0 } else { expectation_height },
  }
}

fn expectation(x: Int, top: Int, score: Str, player: Size) -> Html {
  """
    <text class="expected" x="{x}" y="{top + 20}" fill="{palette.color(:player(player))}">{score}</text>
    <text x="{x}" y="{top + 35}" font-size="{Font.note.size}" fill="{palette.muted}">{expectation_caption}</text>

    """
}

fn headings(analysis: Analysis, layout: Layout) -> Html {
  var svg: Html = ""
  for step, column in layout.columns {
    turn = analysis.game.turn_at(step)
    name = analysis.game.name_of(turn.mover)
    svg.add(heading(column.x - clearance, name, turn.name, palette.color(turn.mover)))
  }

  svg
}

fn heading(x: Int, name: Str, caption: Str, color: Str) -> Html {
  """
    <text x="{x}" y="-28" font-size="{Font.heading.size}" font-weight="bold" fill="{color}">{name}</text>
    <text x="{x}" y="-13" font-size="{Font.note.size}" fill="{palette.muted}">{caption}</text>

    """
}

// Where two enclosures cross, a white edge and a different shade show one passing over the other.
fn outlines(analysis: Analysis, layout: Layout) -> Html {
  var svg: Html = ""
  for index, route in layout.routing.routes {
    if route.stops.size == 1 { continue }
    player = analysis.enclosures[index].view.player
    path = outline.path(layout, route)
    fill = palette.tint(player, route.lanes.values().map(lane => lane.depth).max() else 0)
    svg.add("""
      <path d="{path}" fill="none" stroke="white" stroke-width="6"/>
      <path class="enclosure" d="{path}" fill="{fill}" stroke="{palette.color(:player(player))}" stroke-width="1.2" stroke-dasharray="4 3"/>

      """)
  }

  svg
}

fn branches(analysis: Analysis, layout: Layout, solution: Solution?) -> Html {
  // Dimmed branches go underneath, since the branches of a position start along the same line.
  var dimmed: Html = "", others: Html = ""
  for index, position in analysis.tree.positions {
    column = layout.columns[position.step]
    shares: List<Ratio>? = if column.percent_end is none {
      none
    } else {
      shares_at(analysis, solution, index)
    }

    for at, branch in position.branches {
      x = column.fan_end
      y = layout.heights.of(branch.target)
      var label: Html = "<text x=\"{x}\" y=\"{y - 5}\">{branch.action}</text>"
      if column.percent_end is some(end) and shares is some(known) {
        label.add(percentage(end, y - 5, known[at]))
      }

      if analysis.better_than(index, branch.action) is some(alternative) {
        dimmed.add("""
          <g class="dimmed branch" fill="{palette.dimmed_text}">{branch_line(layout, index, branch, palette.dimmed_line)}
          {label}
          <text x="{x}" y="{y + 12}" font-size="{Font.note.size}" font-style="italic">{dimming_note(alternative)}</text></g>

          """)
      } else {
        others.add("""
          <g class="branch">{branch_line(layout, index, branch, palette.color(position.mover))}
          {label}</g>

          """)
      }
    }
  }

  "{dimmed}{others}"
}

// How often each of the position's branches is taken. For a free choice, that takes a plan.
fn shares_at(analysis: Analysis, solution: Solution?, index: Size) -> List<Ratio>? {
  position = analysis.tree.positions[index]
  enclosure = analysis.enclosure_of.get(index) else return position.probabilities()
  some(solved) = solution
    else return if position.has_habit() { position.probabilities() } else { none }
  position.branches.map(branch => solved.plan[enclosure].share(branch.action))
}

fn percentage(end: Int, y: Int, share: Ratio) -> Html {
  "\n<text class=\"percentage\" x=\"{end}\" y=\"{y}\" font-size=\"{Font.note.size}\" text-anchor=\"end\">{share.to_percent()}</text>"
}

// Runs from a position to the next one, or all the way to the scores.
fn branch_line(layout: Layout, position: Size, branch: Branch, color: Str) -> Html {
  start = layout.center(position)
  column = layout.columns[layout.grid.cells[position].column]
  middle = (column.fan_start + column.fan_end) / 2
  y = layout.heights.of(branch.target)
  end = match branch.target {
    :position(next) => layout.center(next).x
    :ending(_) => layout.width
  }

  path = "M {start.x} {start.y} H {column.fan_start} C {middle} {start.y} {middle} {y} {column.fan_end} {y} H {end}"
  "<path d=\"{path}\" fill=\"none\" stroke=\"{color}\" stroke-width=\"1.6\"/>"
}

fn markers(analysis: Analysis, layout: Layout, entries: [Entry]) -> Html {
  var svg: Html = ""
  for index, position in analysis.tree.positions {
    if position.mover is not :chance { continue }
    center = layout.center(index)
    svg.add("""
      <circle class="position" cx="{center.x}" cy="{center.y}" r="{chance_radius}" fill="white" stroke="{palette.color(:chance)}" stroke-width="1.6"/>

      """)
  }

  for index, entry in entries {
    for member in analysis.enclosures[entry.enclosure].members {
      svg.add(numbered_marker("position", layout.center(member), entry.mover, index + 1))
    }
  }

  svg
}

fn numbered_marker(class: Str, center: Point, mover: Mover, number: Int) -> Html {
  size = min(Font.note.size, 28 / "{number}".size)  // Long numbers shrink to fit.
  """
    <circle class="{class}" cx="{center.x}" cy="{center.y}" r="{marker_radius}" fill="{palette.color(mover)}"/>
    <text x="{center.x}" y="{center.y + (size + 1) / 3}" font-size="{size}" font-weight="bold" text-anchor="middle" fill="white">{number}</text>

    """
}

// Lists the entries in as many columns as fit in `width`, under a line that says how to read them.
fn key_table(entries: [Entry], width: Int, top: Int) -> Part {
  widest = entries.map(entry => Font.body.width(entry.text)).max()
    else return Part { svg: "", right: 0, bottom: top }
  column_width = key_indent + widest
  lines = entries.size.ceil_div(max(1, (width + key_gap) / (column_width + key_gap)))
  var svg: Html = """
    <text y="{top + 10}" font-size="{Font.note.size}" fill="{palette.muted}">{key_caption}</text>

    """
  for index, entry in entries {
    x = index / lines * (column_width + key_gap)
    y = top + (index % lines + 1) * key_line_height + marker_radius
    svg.add(numbered_marker("key", Point { x: x + marker_radius, y }, entry.mover, index + 1))
    svg.add("<text x=\"{x + key_indent}\" y=\"{y + 4}\">{entry.text}</text>\n")
  }

  right = max(column_width, Font.note.width(key_caption))
  Part { svg, right, bottom: top + lines * key_line_height + 2 * marker_radius }
}
