// Reorders each position's branches, to bring the positions of each enclosure together.
//
// It's a local search: make any one change that helps until none does, and then make a few changes
// at random and try again. The seed is fixed, so a game always gives the same picture.
import random
import ./enclosures { Enclosure }
import ./grid { Grid }
import ./tree { Branch, Tree }

const restarts = 200
const changes_per_restart = 3

// The search stops once it has placed this many positions and endings, which takes about a second.
pub const usual_effort = 60_000_000

// Lower is better, and an earlier field always outweighs a later one.
data Cost {
  breaks: Int,    // how often an enclosure has to go around something, or change columns
  distance: Int,  // the rows between each enclosure's consecutive positions
  disorder: Int,  // how many branches come right after one that was written later
}

Cost is Ordered

// Each kind acts on the branches from `first` to `last`.
type Kind = first_to_last | last_to_first | flip | mirror
data Change { position: Size, kind: Kind, first: Size, last: Size }

// `journal` has the changes that were made since the best order so far.
type Search { cost: Cost, journal: List<Change>, trials_left: Int }

// Whether the trees differ only in the order of each position's branches.
pub spec fn is_reordering(before: Tree, after: Tree) -> Bool {
  identical(after.endings, before.endings)
    and after.positions.size == before.positions.size
    and every index, position in after.positions {
      position.step == before.positions[index].step
        and position.mover == before.positions[index].mover
        and identical(position.past, before.positions[index].past)
        and is_permutation(position.branches, before.positions[index].branches)
    }
}

pub fn improve(edit tree: Tree, enclosures: [Enclosure], effort: Int = usual_effort) {
  claim is_reordering(old tree, tree)

  shared = enclosures.filter(enclosure => enclosure.members.size > 1)
  if shared.is_empty() { return }

  // A position with one branch has no other order.
  var forks = List<Size>()
  for index, position in tree.positions {
    if position.branches.size > 1 { forks.push(index) }
  }

  trials_left = effort / (tree.positions.size + tree.endings.size)
  var search = Search { cost: cost_of(tree, shared), journal: [], trials_left }
  search.descend(edit tree, shared)

  var rng = random.new(1)
  for _ in 0..restarts {
    if search.trials_left <= 0 { break }
    best = search.cost
    search.journal.clear()
    for _ in 0..changes_per_restart {
      change = random_change(edit rng, tree, forks)
      apply(edit tree, change)
      search.journal.push(change)
    }

    search.cost = cost_of(tree, shared)
    search.descend(edit tree, shared)
    if search.cost >= best {
      for change in search.journal.reversed() { apply(edit tree, change.inverse()) }
      search.cost = best
    }
  }
}

fn Search.descend(edit self, edit tree: Tree, shared: [Enclosure]) {
  claim is_reordering(old tree, tree)

  loop {
    before = @cost
    for position in 0..tree.positions.size {
      for last in 1..tree.positions[position].branches.size {
        for first in 0..last {
          // For two neighbors, the other kinds are all the same as a flip.
          kinds: [Kind] = if last == first + 1 { [:flip, :mirror] } else { Kind.all }
          for kind in kinds {
            if @trials_left <= 0 { return }
            @try_change(edit tree, shared, Change { position, kind, first, last })
          }
        }
      }
    }

    if @cost == before { return }
  }
}

fn Search.try_change(edit self, edit tree: Tree, shared: [Enclosure], change: Change) {
  claim is_reordering(old tree, tree)

  @trials_left -= 1
  apply(edit tree, change)
  cost = cost_of(tree, shared)
  if cost < @cost {
    @cost = cost
    @journal.push(change)
  } else {
    apply(edit tree, change.inverse())
  }
}

fn random_change(edit rng: random.Rng, tree: Tree, forks: [Size]) -> Change {
  position = rng.choice(forks) else panic("two look-alike positions part somewhere")
  last = 1 + rng.below(tree.positions[position].branches.size - 1)
  Change { position, kind: Kind.all[rng.below(Kind.all.size)], first: rng.below(last), last }
}

fn Change.inverse(self) -> Change {
  kind: Kind = match @kind {
    :first_to_last => :last_to_first
    :last_to_first => :first_to_last
    :flip | :mirror => @kind
  }

  Change { ..self, kind }
}

fn apply(edit tree: Tree, change: Change) {
  claim is_reordering(old tree, tree)

  edit branches = tree.positions[change.position].branches
  match change.kind {
    :first_to_last => for at in change.first..change.last { branches.swap(at, at + 1) }
    :last_to_first => for at in reverse change.first..change.last { branches.swap(at, at + 1) }
    :flip | :mirror => branches[change.first..change.last + 1].reverse()
  }

  // A mirror also turns all that follows those branches upside down.
  if change.kind is not :mirror { return }
  var waiting = next_positions(branches[change.first..change.last + 1])
  while waiting.pop() is some(position) {
    tree.positions[position].branches.reverse()
    waiting.append(next_positions(tree.positions[position].branches))
  }
}

fn next_positions(branches: [Branch]) -> List<Size> {
  branches.filter_map(branch => if branch.target is :position(next) { next } else { none })
}

fn cost_of(tree: Tree, shared: [Enclosure]) -> Cost {
  grid = Grid.new(tree)
  var cost = Cost { breaks: 0, distance: 0, disorder: 0 }
  for enclosure in shared {
    stops = grid.from_top(enclosure.members)
    for next in 1..stops.size {
      if not grid.are_neighbors(stops[next - 1], stops[next]) { cost.breaks += 1 }
      cost.distance += grid.cells[stops[next]].first_row - grid.cells[stops[next - 1]].last_row
    }
  }

  // Endings are numbered in the order that they were written.
  for position in tree.positions {
    for next in 1..position.branches.size {
      if position.branches[next].first_ending < position.branches[next - 1].first_ending {
        cost.disorder += 1
      }
    }
  }

  cost
}
