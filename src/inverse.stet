// The inverse of a square matrix that's mostly zeros, in rounded numbers. Written out, it would
// have few zeros, so it's kept as the steps of a Gaussian elimination. This is known as the product
// form.
import ./approx { Approx }

// Each row's entry, unless that's 0.
pub type Column = Map<Size, Approx>

// Scales a vector's entry at `row`, and then takes multiples of it from other entries.
data Elimination { row: Size, scale: Approx, multiples: List<(Size, Approx)> }

// Each column has a slot, which is where `times` gives its amount. `names` says which is in each.
pub type Inverse { pub readonly names: List<Size>, eliminations: List<Elimination> }

// Takes the columns by name, and returns none if they have no inverse.
pub fn Inverse.of(take columns: Map<Size, Column>) -> Inverse? {
  var names = List<Size>(), names_in_row = List.filled(columns.size, Set<Size>())
  names.grow_to(columns.size, 0)
  for name, column in columns {
    for row, _ in column { names_in_row[row].add(name) }
  }

  // Taking the shortest column first keeps the most zeros. `above` has the entries that a column
  // has in the rows that are done.
  var by_size = Heap.of(columns.map((name, column) => (column.size, name)), (a, b) => a < b)
  var down = List<Elimination>()
  var up = List<Elimination>()
  var above = Map<Size, List<(Size, Approx)>>()
  while by_size.pop((a, b) => a < b) is some((size, name)) {
    if columns.get(name)?.size != size { continue }  // It has changed since it was queued.
    column = columns.swap_remove(name) else panic("it was just found")
    for row, _ in column { _ = names_in_row[row].swap_remove(name) }

    elimination = Elimination.clearing(
      column.map((row, entry) => (row, entry)),
      try pivot_row(column, names_in_row),
    )
    for other in names_in_row[elimination.row].keys() {
      edit changed = columns[other]
      amount =
        (changed.swap_remove(elimination.row) else panic("it's in this row")).mul(elimination.scale)
      above.get_or_insert(other, []).push((elimination.row, amount))
      for (row, multiple) in elimination.multiples {
        entry = (changed.get(row) else Approx.of(0.0)).sub(multiple.mul(amount))
        if entry.is_zero() {
          _ = changed.swap_remove(row)
          _ = names_in_row[row].swap_remove(other)
        } else {
          changed[row] = entry
          names_in_row[row].add(other)
        }
      }

      by_size.push((changed.size, other), (a, b) => a < b)
    }

    names[elimination.row] = name
    if above.swap_remove(name) is some(multiples) {
      up.push(Elimination { row: elimination.row, scale: Approx.of(1.0), multiples })
    }

    down.push(elimination)
  }

  up.reverse()
  Inverse { names, eliminations: down + up }
}

// A short row keeps the most zeros, but a small entry would magnify rounding errors.
fn pivot_row(column: Column, names_in_row: [Set<Size>]) -> Size? {
  var largest = 0.0
  for _, entry in column { largest = max(largest, entry.high.abs()) }
  rows = column.keys().filter(row => column[row].high.abs() >= largest / 100.0)
  rows.min_by(row => names_in_row[row].size)
}

// The elimination that turns these entries into a 1 at `row`, and zeros elsewhere.
fn Elimination.clearing(take entries: List<(Size, Approx)>, row: Size) -> Elimination {
  at = entries.find_where(entry => entry.0 == row) else panic("the entry at this row isn't 0")
  (_, pivot) = entries.swap_remove(at)
  Elimination { row, scale: pivot.reciprocal(), multiples: entries }
}

// How much of each slot's column it takes to make up this one.
pub fn Inverse.times(self, column: Column) -> List<Approx> {
  var vector = List.filled(@names.size, Approx.of(0.0))
  for row, entry in column { vector[row] = entry }
  for elimination in @eliminations { elimination.apply(edit vector) }
  vector
}

fn Elimination.apply(self, edit vector: List<Approx>) {
  if vector[@row].is_zero() { return }
  amount = vector[@row].mul(@scale)
  vector[@row] = amount
  for (row, multiple) in @multiples { vector[row] = vector[row].sub(multiple.mul(amount)) }
}

// Puts another column in this slot. `amounts` is what `times` gave for it.
pub fn Inverse.swap_in(edit self, slot: Size, name: Size, amounts: [Approx]) {
  var entries = List<(Size, Approx)>()
  for row, amount in amounts {
    if not amount.is_zero() { entries.push((row, amount)) }
  }

  @eliminations.push(Elimination.clearing(entries, slot))
  @names[slot] = name
}

// Brings a result of `times` up to date with the latest `swap_in`.
pub fn Inverse.catch_up(self, edit amounts: List<Approx>) {
  @eliminations[@eliminations.size - 1].apply(edit amounts)
}
