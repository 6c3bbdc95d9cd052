// Finds the turn or the score that comes next, without trying each line of the file. A table of
// scores has a line for each ending, but its lines share their tests. So the conditions are merged
// into a trie, where one test that fails rules out all the lines below it.
import ./game { Condition, Game, Move, Test, applies, are_passed, is_met, is_passed }

// `steps` has those with an alternative whose tests are just the ones that lead here. They, and all
// the steps further down, are from `first` to `last`.
type Node { steps: List<Size>, children: Map<Test, Node>, first: Size, last: Size }
  claim every step in @steps { @first <= step <= @last }
  claim every _, child in @children { @first <= child.first and child.last <= @last }

pub type Index { root: Node }

// Whether tests that pass lead from the node to this step.
spec fn finds_step(node: Node, past: [Frozen<Move>], step: Int) -> Bool {
  claim if result { node.first <= step <= node.last }

  (any here in node.steps { here == step })
    or any test, child in node.children { is_passed(test, past) and finds_step(child, past, step) }
}

// Whether, after any moves at all, the index finds just the steps that apply.
pub spec fn is_index_of(index: Index, game: Game) -> Bool {
  every past: [Frozen<Move>], step: Int {
    finds_step(index.root, past, step)
      == (0 <= step < game.steps.size and applies(game.steps[step], past))
  }
}

pub fn Index.new(game: Game) -> Index {
  claim is_index_of(result, game)

  var root = Node.new(0)
  for index, step in game.steps { root.add_condition(step.condition(), index) }

  Index { root }
}

// The first step from `first_step` on whose condition holds.
pub fn Index.next(self, first_step: Size, past: [Frozen<Move>]) -> Size? {
  claim if result is some(step) { step >= first_step and finds_step(@root, past, step) }
  claim every step: Int {
    if step >= first_step and finds_step(@root, past, step) {
      result is some(next) and next <= step
    }
  }

  found = @root.search(first_step, @root.last + 1, past)
  if found <= @root.last { found } else { none }
}

fn Node.new(step: Size) -> Node { Node { steps: [], children: Map(), first: step, last: step } }

fn Node.add_condition(edit self, condition: Condition, step: Size) {
  claim every past: [Frozen<Move>], other: Int {
    finds_step(self, past, other)
      == (finds_step(old self, past, other) or (other == step and is_met(condition, past)))
  }

  for at, tests in condition.alternatives {
    invariant every past: [Frozen<Move>], other: Int {
      finds_step(self, past, other)
        == (finds_step(old self, past, other)
          or (other == step
            and any done in 0..at { are_passed(condition.alternatives[done], past) }))
    }

    // Lines share more of the trie if their tests are in the same order.
    @add(tests.sorted_by(test => test.turn[..]), step)
  }
}

fn Node.add(edit self, tests: [Test], step: Size) {
  claim @first == min(old @first, step) and @last == max(old @last, step)
  claim every past: [Frozen<Move>], other: Int {
    finds_step(self, past, other)
      == (finds_step(old self, past, other) or (other == step and are_passed(tests, past)))
  }

  @first = min(@first, step)
  @last = max(@last, step)
  if tests.is_empty() {
    @steps.push(step)
  } else {
    @children.get_or_insert(tests[0], Node.new(step)).add(tests[1..], step)
  }
}

// The first step from `start` up to `end` that applies, or else `end`.
fn Node.search(self, start: Size, end: Size, past: [Frozen<Move>]) -> Size {
  claim result == end or (start <= result < end and finds_step(self, past, result))
  claim every step in start..result { not finds_step(self, past, step) }

  var best = end
  for step in @steps {
    if start <= step < best { best = step }
  }

  for test, child in @children {
    if child.last >= start and child.first < best and test.passes(past) {
      best = child.search(start, best, past)
    }
  }

  best
}
