import ./analysis { Analysis }
import ./helpers { path_to }
import ./model

const kuhn: [u8] = embed "../examples/kuhn.game"

// The positions in the order that they're met from the top of the page.
fn reading_order(tree: Tree, position: Size = 0) -> List<Size> {
  [position]
    + next_positions(tree.positions[position].branches).flat_map(next => reading_order(tree, next))
}

// Counts the times that an enclosure's next position isn't the next one down in the same turn.
fn breaks(analysis: Analysis, order: [Size]) -> Int {
  var last_in_turn = Map<Int, Size>(), last_in_enclosure = Map<Int, Size>(), count = 0
  for position in order {
    enclosure = analysis.enclosure_of.get(position) else continue
    step = analysis.tree.positions[position].step
    if last_in_enclosure.get(enclosure) is some(last) and last_in_turn.get(step) != last {
      count += 1
    }

    last_in_turn[step] = position
    last_in_enclosure[enclosure] = position
  }

  count
}

fn breaks_after(source: Str, effort: Int) -> Int {
  analysis = Analysis.new(source, effort)
  breaks(analysis, reading_order(analysis.tree))
}

// Every reading order of these subtrees, side by side.
fn all_orders(tree: Tree, subtrees: [Size]) -> List<List<Size>> {
  if subtrees.is_empty() { return [[]] }
  var orders = List<List<Size>>()
  for top in subtrees {
    endings = all_orders(tree, subtrees.filter(other => other != top))
    for below in all_orders(tree, next_positions(tree.positions[top].branches)) {
      for rest in endings { orders.push([top] + below + rest) }
    }
  }

  orders
}

test "Kuhn poker's six deals make a ring, so just one enclosure breaks in each of Bob's turns" {
  expect breaks_after(kuhn.utf8_lossy(), 0) == 6
  expect breaks_after(kuhn.utf8_lossy(), usual_effort) == 2
}

test "branches stay as they were written when nothing is gained" {
  source = """
    players Ann, Bob
    turn card: chance
      c, a, b: seen by Ann
    turn guess: Bob
      z, x, y: seen by Ann
    score 0, 0
    """
  actions = Analysis.new(source).tree.positions
    .map(position => position.branches.map(branch => branch.action).join(""))
  expect actions == ["cab", "zxy", "zxy", "zxy"]
}

test "wherever the search is stopped, it has added no break" (seed: Int, effort: u16) {
  source = model.drawable(seed).source()
  expect breaks_after(source, effort) <= breaks_after(source, 0)
}

// Most written orders are so poor that even a careless search would beat them.
test "a search that starts from a good order never ends in a worse one" (seed: Int, effort: u16) {
  analysis = Analysis.new(model.sample(seed, :tangled).source(), 100_000)
  shared = analysis.enclosures.filter(enclosure => enclosure.members.size > 1)
  var tree = copy analysis.tree
  improve(edit tree, analysis.enclosures, effort)
  expect breaks(analysis, reading_order(tree)) <= breaks(analysis, reading_order(analysis.tree))
  expect cost_of(tree, shared) <= cost_of(analysis.tree, shared)
}

// The search counts on this to get back to its best order.
test "undoing changes from last to first restores the tree" (seed: Int) {
  written = Analysis.new(model.drawable(seed).source(), 0).tree
  forks = List
    .filled_by(written.positions.size, index => Size(index))
    .filter(index => written.positions[index].branches.size > 1)
  if forks.is_empty() { return }

  var tree = copy written, rng = random.new(seed)
  changes = List.filled_by(10, _ => random_change(edit rng, written, forks))
  for change in changes { apply(edit tree, change) }
  for change in changes.reversed() { apply(edit tree, change.inverse()) }
  expect tree == written
}

test "with no effort, every branch stays where it was written" (seed: Int) {
  sample = model.drawable(seed)
  for position in Analysis.new(sample.source(), 0).tree.positions {
    expect position.branches.map(branch => branch.action)
      == sample.actions_at(path_to(position)).keys()
  }
}

test "in small games, no order has fewer breaks" {
  set_time_limit(120s)
  var improved = 0
  for seed in 0..1000 {
    source = model.sample(seed, max_turns: 3).source()
    written = Analysis.new(source, 0)
    counts = all_orders(written.tree, [0]).map(order => breaks(written, order))
    expect breaks_after(source, usual_effort) == counts.min()
    if counts.min() != counts[0] { improved += 1 }
  }

  expect improved >= 10
}
