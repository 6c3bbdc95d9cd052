import random

fn column_of(entries: [Int]) -> Column {
  var column: Column = Map()
  for row, entry in entries {
    if entry != 0 { column[row] = Approx.of(F64(entry)) }
  }

  column
}

// One entry outweighs the rest, so that such columns have an inverse if their `heavy` rows differ.
fn random_column(edit rng: random.Rng, size: Size, heavy: Size) -> Column {
  column_of(List.filled_by(size, row => if row == heavy { size } else { rng.below(3) - 1 }))
}

fn expect_inverts(inverse: Inverse, columns: Map<Size, Column>) {
  expect inverse.names.sorted() == columns.keys().sorted()
  for name, column in columns {
    for slot, amount in inverse.times(column) {
      expect amount.sub(Approx.of(if inverse.names[slot] == name { 1.0 } else { 0.0 })).is_zero()
    }
  }
}

test "the inverse undoes each column, before and after one is swapped" (seed: Int) {
  var rng = random.new(seed), columns = Map<Size, Column>()
  size = 1 + rng.below(12)
  for name in 0..size {
    columns[name] = random_column(edit rng, size, size - 1 - name)
  }

  var inverse = Inverse.of(columns) else panic("there's an inverse")
  expect_inverts(inverse, columns)

  watched = random_column(edit rng, size, 0)
  var amounts = inverse.times(watched)
  slot = rng.below(size)
  _ = columns.swap_remove(inverse.names[slot])
  columns[99] = random_column(edit rng, size, size - 1 - inverse.names[slot])
  inverse.swap_in(slot, 99, inverse.times(columns[99]))
  expect_inverts(inverse, columns)

  inverse.catch_up(edit amounts)
  for at, fresh in inverse.times(watched) { expect amounts[at].sub(fresh).is_zero() }
}

test "columns that depend on each other have no inverse" {
  var columns = Map<Size, Column>()
  for name, entries in [[3, 1, 7], [1, 5, 2], [4, 6, 9]] { columns[name] = column_of(entries) }
  expect Inverse.of(columns) is none
}
