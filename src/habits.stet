// Finds the part of a plan that the players' habits have already settled.
import big { Integer }
import ./analysis { Analysis }
import ./enclosures { Enclosure }
import ./game { Game, Mistake }
import ./split { Split }
import ./tree { Position, describe, has_distinct_actions, sum_of_odds }
import ./words { as_written }

// Whether both are free choices, or both are habits that give each action the same share.
spec fn habits_match(first: Position, second: Position) -> Bool {
  first.has_habit() == second.has_habit()
    and if first.has_habit() {
      every branch in first.branches {
        every other in second.branches {
          if other.action == branch.action {
            (branch.odds else 1) * sum_of_odds(second) == (other.odds else 1) * sum_of_odds(first)
          }
        }
      }
    }
}

spec fn agree_in(positions: [Position], enclosure: Enclosure) -> Bool {
  first = positions.get(enclosure.members.first() else -1) else return false
  every member in enclosure.members {
    positions.get(member) is some(other) and habits_match(first, other)
  }
}

// Whether no habit depends on something that its player can't see.
pub spec fn all_agree(analysis: Analysis) -> Bool {
  every enclosure in analysis.enclosures { agree_in(analysis.tree.positions, enclosure) }
}

// Whether each action's share is its odds at this position, over their total.
pub spec fn follows_odds(split: Split, position: Position) -> Bool {
  every branch in position.branches {
    split.parts.get(branch.action) is some(part)
      and part.value() * sum_of_odds(position) == (branch.odds else 1) * split.total.value()
  }
}

// Whether this is the habit at each of the enclosure's positions, or is none and they're all free.
spec fn is_habit_of(habit: Split?, positions: [Position], enclosure: Enclosure) -> Bool {
  every member in enclosure.members {
    positions.get(member) is some(position)
      and position.has_habit() == (habit is not none)
      and if habit is some(split) { follows_odds(split, position) }
  }
}

// Returns each enclosure's habit, or none where its player chooses freely. A plan has one split for
// a whole enclosure, so this fails if its positions don't agree.
pub fn find(analysis: Analysis) -> List<Split?> {
  claim succeeds == all_agree(analysis)
  claim if succeeds {
    result.size == analysis.enclosures.size and every index, enclosure in analysis.enclosures {
      is_habit_of(result[index], analysis.tree.positions, enclosure)
    }
  }

  var habits = List<Split?>()
  for enclosure in analysis.enclosures {
    habits.push(habit_in(analysis.game, analysis.tree.positions, enclosure))
  }

  habits
}

fn habit_in(game: Game, positions: [Position], enclosure: Enclosure) -> Split? {
  proved require enclosure.members.size > 0
    and every member in enclosure.members { member < positions.size }
  proved require has_distinct_actions(positions[enclosure.members[0]])
  proved require every member in enclosure.members {
    every branch in positions[member].branches {
      positions[enclosure.members[0]].offers(branch.action)
    }
  }

  claim succeeds == agree_in(positions, enclosure)
  claim if succeeds { is_habit_of(result, positions, enclosure) }

  first = positions[enclosure.members[0]]
  for member in enclosure.members {
    if not have_same_habit(first, positions[member]) {
      fail mismatch(game, first, positions[member])
    }
  }

  if first.has_habit() { split_by_odds(first) } else { none }
}

fn split_by_odds(position: Position) -> Split {
  proved require has_distinct_actions(position)
  claim result.total.value() == sum_of_odds(position)
  claim every branch in position.branches {
    result.parts.get(branch.action) is some(part) and part.value() == (branch.odds else 1)
  }

  var parts = Map<Text, Integer>()
  for at, branch in position.branches {
    invariant parts.values().sum(part => part.value())
      == position.branches[..at].sum(done => Int(done.odds else 1))
    invariant every action, _ in parts {
      any done in 0..at { position.branches[done].action == action }
    }

    parts[branch.action] = Integer.from_int(branch.odds_or_one())
  }

  Split.new(parts)
}

// It's the shares that have to match, so odds of 1, 2 are the same as 2, 4.
fn have_same_habit(first: Position, second: Position) -> Bool {
  claim result == habits_match(first, second)

  if not first.has_habit() { return not second.has_habit() }

  (first_total, second_total) = (i128(first.total_odds()), i128(second.total_odds()))
  second.has_habit() and first.branches.all(branch => second.branches.all(other => {
    other.action != branch.action
      or branch.odds_or_one() * second_total == other.odds_or_one() * first_total
  }))
}

fn mismatch(game: Game, first: Position, second: Position) -> Mistake {
  Mistake {
    line: game.steps[second.step].line(),
    message: "{game.name_of(first.mover)} can't tell two positions apart, so no plan can have "
      + "{describe_habit(first)}, and {describe_habit(second)}",
  }
}

fn describe_habit(position: Position) -> Text {
  if not position.has_habit() { return "a free choice {describe(position.past)}" }
  odds = position.written_branches()
    .map(branch => { "{as_written(branch.action)}: {branch.odds_or_one()}" })

  "the habit ({odds.join(", ")}) {describe(position.past)}"
}
