// Gives each position, ending and column its place on the page, in pixels from the tree's corner.
import ./analysis { Analysis }
import ./grid { Grid }
import ./routes { Bridge, Lane, Routing }
import ./tree { Target, Tree }
import ./typography { Font }

pub const row_height = 36

// The room that's kept clear around each position's center.
pub const clearance = 14

// Lanes and bridges are this thick, with this gap between them.
const strip_width = 8
const strip_gap = 8
const strip_pitch = strip_width + strip_gap

const label_padding = 8

pub data Point { x: Int, y: Int }

// Where something starts and ends, either across the page or down it.
pub data Extent { low: Int, high: Int }

// From left to right, a column has lanes, its positions, more lanes, the curves of their branches,
// and the labels. If its branches show percentages, those follow the labels' names.
pub data Column { x: Int, fan_start: Int, fan_end: Int, percent_end: Int?, label_end: Int }

pub data Layout {
  grid: Grid,
  routing: Routing,
  heights: Heights,
  columns: Map<Int, Column>,  // for each step that has positions
  width: Int,
}

pub data Heights { positions: List<Int>, endings: List<Int>, total: Int }

pub fn Layout.new(analysis: Analysis, is_solved: Bool = false) -> Layout {
  grid = Grid.new(analysis.tree)
  routing = Routing.new(grid, analysis.enclosures)
  heights = Heights.new(analysis.tree, grid, routing)
  var columns = Map<Int, Column>(), left = 0
  for step, positions in grid.columns {
    if positions.is_empty() { continue }
    x = left + routing.lane_count(step, :left) * strip_pitch + clearance
    fan_start = x + clearance + routing.lane_count(step, :right) * strip_pitch
    fan_end = fan_start + fan_width(analysis.tree, heights, positions)
    var label_end =
      max(fan_end + label_width(analysis, positions), x - clearance + heading_width(analysis, step))
    var percent_end: Int? = none
    if is_solved or analysis.game.turn_at(step).has_odds() {
      end = fan_end + width_with_percentages(analysis.tree, positions)
      percent_end = end
      label_end = max(label_end, end + label_padding)
    }

    columns[step] = Column { x, fan_start, fan_end, percent_end, label_end }
    left = label_end + label_padding
  }

  Layout { grid, routing, heights, columns, width: left }
}

pub fn Layout.center(self, position: Size) -> Point {
  Point { x: @columns[@grid.cells[position].column].x, y: @heights.positions[position] }
}

pub fn Layout.lane_extent(self, column: Size, lane: Lane) -> Extent {
  x = @columns[column].x
  outer = clearance + (lane.depth + 1) * strip_pitch
  match lane.side {
    :left => Extent { low: x - outer, high: x - outer + strip_width }
    :right => Extent { low: x + outer - strip_width, high: x + outer }
  }
}

pub fn Layout.bridge_extent(self, bridge: Bridge) -> Extent {
  row_bottom = @heights.endings[@grid.rows[bridge.row]] + row_height / 2
  low = row_bottom + bridge.track * strip_pitch + strip_gap / 2
  Extent { low, high: low + strip_width }
}

// Endings are evenly spaced, apart from the room for bridges. A position is halfway between its
// first and last branches.
fn Heights.new(tree: Tree, grid: Grid, routing: Routing) -> Heights {
  var heights = Heights {
    positions: List.filled(tree.positions.size, 0),
    endings: List.filled(tree.endings.size, 0),
    total: 0,
  }

  for row, ending in grid.rows {
    heights.endings[ending] = heights.total + row_height / 2
    heights.total += row_height + routing.tracks[row] * strip_pitch
  }

  for index, position in reverse tree.positions {
    top = heights.of(position.branches[0].target)
    bottom = heights.of(position.branches[position.branches.size - 1].target)
    heights.positions[index] = (top + bottom) / 2
  }

  heights
}

pub fn Heights.of(self, target: Target) -> Int {
  match target {
    :position(position) => @positions[position]
    :ending(ending) => @endings[ending]
  }
}

// Branches that climb further get more room to curve in.
fn fan_width(tree: Tree, heights: Heights, positions: [Size]) -> Int {
  var climb = 0
  for position in positions {
    top = heights.of(tree.positions[position].branches[0].target)
    climb = max(climb, heights.positions[position] - top)
  }

  24 + 3 * climb.isqrt()
}

fn label_width(analysis: Analysis, positions: [Size]) -> Int {
  var width = 0
  for position in positions {
    for branch in analysis.tree.positions[position].branches {
      width = max(width, Font.body.width(branch.action))
      if analysis.better_than(position, branch.action) is some(alternative) {
        width = max(width, Font.note.width(dimming_note(alternative)))
      }
    }
  }

  width + label_padding
}

fn width_with_percentages(tree: Tree, positions: [Size]) -> Int {
  var width = 0
  for position in positions {
    for branch in tree.positions[position].branches {
      // Some letters, such as œ, are wider than their estimates, and a percentage comes close
      // behind.
      estimate = Font.body.width(branch.action)
      width = max(width, if branch.action.is_ascii() { estimate } else { estimate + estimate / 4 })
    }
  }

  width + label_padding + Font.note.width("100.0%")
}

fn heading_width(analysis: Analysis, step: Size) -> Int {
  turn = analysis.game.turn_at(step)
  width = max(Font.heading.width(analysis.game.name_of(turn.mover)), Font.note.width(turn.name))
  width + label_padding
}

pub fn dimming_note(alternative: Str) -> Text { "worse than {alternative}" }
