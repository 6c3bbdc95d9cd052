// Arranges a tree from left to right, with a column for each turn and a row for each ending.
import ./tree { Tree }

pub data Grid {
  columns: List<List<Size>>,  // for each step, its positions from top to bottom
  rows: List<Size>,  // the endings from top to bottom
  forks: List<Size>,  // for each row but the last, the column where it parts from the next row
  cells: List<Cell>,  // for each position
}

// `rank` counts the positions above this one in its column. The rows are those of its endings.
pub data Cell { column: Size = 0, rank: Size = 0, first_row: Size = 0, last_row: Size = 0 }

pub fn Grid.new(tree: Tree) -> Grid {
  cells = List.filled(tree.positions.size, Cell {})
  var grid = Grid { columns: [], rows: [], forks: [], cells }
  grid.place(tree, 0)
  grid
}

fn Grid.place(edit self, tree: Tree, position: Size) {
  column = tree.positions[position].step
  while @columns.size <= column { @columns.push([]) }
  rank = @columns[column].size
  @columns[column].push(position)
  first_row = @rows.size
  for index, branch in tree.positions[position].branches {
    if index > 0 { @forks.push(column) }
    match branch.target {
      :position(next) => @place(tree, next)
      :ending(ending) => @rows.push(ending)
    }
  }

  @cells[position] = Cell { column, rank, first_row, last_row: @rows.size - 1 }
}

// Whether `lower` is the next position down in the same column.
pub fn Grid.are_neighbors(self, upper: Size, lower: Size) -> Bool {
  @cells[upper].column == @cells[lower].column and @cells[upper].rank + 1 == @cells[lower].rank
}

// No position of an enclosure leads to another, since players remember having moved. So their rows
// never overlap, and this order is clear.
pub fn Grid.from_top(self, members: [Size]) -> List<Size> {
  members.sorted_by(member => @cells[member].first_row)
}
