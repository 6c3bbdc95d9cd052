// Arranges a tree from left to right, with a column for each turn and a row for each ending.
import ./tree { Tree }

pub data Grid {
  columns: List<List<Size>>,  // for each step, its positions from top to bottom
  rows: List<Size>,           // the endings from top to bottom
  cells: List<Cell>,          // for each position
}

// `rank` counts the positions above this one in its column. The rows are those of its endings.
pub data Cell { column: Size = 0, rank: Size = 0, first_row: Size = 0, last_row: Size = 0 }

pub fn Grid.new(tree: Tree) -> Grid {
  var grid = Grid { columns: [], rows: [], cells: List.filled(tree.positions.size, Cell {}) }
  grid.place(tree, 0)
  grid
}

fn Grid.place(edit self, tree: Tree, position: Size) {
  column = tree.positions[position].step
  while @columns.size <= column { @columns.push([]) }
  rank = @columns[column].size
  @columns[column].push(position)
  first_row = @rows.size
  for branch in tree.positions[position].branches {
    match branch.target {
      :position(next) => @place(tree, next)
      :ending(ending) => @rows.push(ending)
    }
  }

  @cells[position] = Cell { column, rank, first_row, last_row: @rows.size - 1 }
}
