// Finds the turn or the score that comes next, without trying each line of the file. A table of
// scores has a line for each ending, but its lines share their tests. So the conditions are merged
// into a trie, where one test that fails rules out all the lines below it.
import ./game { Game, Move, Test }

// `steps` has those with an alternative whose tests are just the ones that lead here. They, and all
// the steps further down, are from `first` to `last`.
type Node { steps: List<Size>, children: Map<Test, Node>, first: Size, last: Size }

pub type Index { root: Node }

pub fn Index.new(game: Game) -> Index {
  var root = Node.new(0)
  for index, step in game.steps {
    for tests in step.condition().alternatives {
      // Lines share more of the trie if their tests are in the same order.
      root.add(tests.sorted_by(test => test.turn[..]), index)
    }
  }

  Index { root }
}

// The first step from `first_step` on whose condition holds.
pub fn Index.next(self, first_step: Size, past: [Frozen<Move>]) -> Size? {
  found = @root.search(first_step, @root.last + 1, past)
  if found <= @root.last { found } else { none }
}

fn Node.new(step: Size) -> Node { Node { steps: [], children: Map(), first: step, last: step } }

fn Node.add(edit self, tests: [Test], step: Size) {
  @first = min(@first, step)
  @last = max(@last, step)
  if tests.is_empty() {
    @steps.push(step)
  } else {
    @children.get_or_insert(tests[0], Node.new(step)).add(tests[1..], step)
  }
}

// The first step from `start` up to `end` that applies, or else `end`.
fn Node.search(self, start: Size, end: Size, past: [Frozen<Move>]) -> Size {
  var best = end
  for step in @steps {
    if start <= step < best { best = step }
  }

  for test, child in @children {
    if child.last >= start and child.first < best and test.passes(past) {
      best = child.search(start, best, past)
    }
  }

  best
}
