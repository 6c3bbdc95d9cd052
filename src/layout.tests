import ./helpers { analyze }
import ./model

test "branches run to the right, and nothing in a column overlaps" (seed: Int) {
  analysis = analyze(model.drawable(seed).source())
  layout = Layout.new(analysis)
  expect layout.heights.endings.size == Set.of(layout.heights.endings).size
  for positions in layout.grid.columns {
    var last_position_y = -row_height, last_branch_y = -row_height
    for position in positions {
      center = layout.center(position)
      expect center.y >= last_position_y + row_height
      last_position_y = center.y
      for branch in analysis.tree.positions[position].branches {
        expect layout.heights.of(branch.target) >= last_branch_y + row_height
        last_branch_y = layout.heights.of(branch.target)
        if branch.target is :position(next) { expect layout.center(next).x > center.x }
      }
    }
  }
}
