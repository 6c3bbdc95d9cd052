// A game of two players, seen as the choices that each can make. A choice is one action of one
// enclosure. Players remember all that they have seen and done, so a player's latest choice stands
// for all her earlier ones too. This is known as the game's sequence form.
import ./analysis { Analysis }
import ./game { Score }
import ./ratio { Ratio }
import ./split { Split }

// Choices 0 and 1 stand for each player's not having chosen yet. The others are numbered from 2.
pub data Choice { number: Size, action: Text, is_dimmed: Bool }

// `after` is the player's choice before this one. The choices are in written order. She picks
// among them freely, unless she has a `habit`.
pub data Decision { player: Size, after: Size, choices: List<Choice>, habit: Split? }

// How play gets somewhere: the probability of chance's part, and each player's latest choice.
pub data Trail { chance: Ratio, latest: [Size; 2] }

pub data Choices {
  count: Size,
  decisions: List<Decision>,  // for each enclosure, so each comes after the one that leads to it
  positions: List<Trail>,
  endings: List<Trail>,
}

pub fn Choices.new(analysis: Analysis, habits: [Split?]) -> Choices {
  require analysis.game.players.size == 2 and habits.size == analysis.enclosures.size
  claim result.decisions.size == analysis.enclosures.size
    and every index, decision in result.decisions {
      every choice in decision.choices {
        choice.is_dimmed
          == (analysis.better_than(analysis.enclosures[index].members[0], choice.action)
            is not none)
      }
    }

  claim every index, decision in result.decisions { identical(decision.habit, habits[index]) }

  start = Trail { chance: Ratio.of(1), latest: [0, 1] }
  var positions = List.filled(analysis.tree.positions.size, start)
  var endings = List.filled(analysis.tree.endings.size, start)
  var numbers = Map<(Int, Text), Size>()  // by enclosure and action
  for index, position in analysis.tree.positions {
    probabilities = position.probabilities()
    for at, branch in position.branches {
      var trail = copy positions[index]
      match position.mover {
        :chance => trail.chance = trail.chance.mul(probabilities[at])
        :player(player) => {
          unused = 2 + numbers.size
          trail.latest[player] =
            numbers.get_or_insert((analysis.enclosure_of[index], branch.action), unused)
        }
      }

      match branch.target {
        :position(next) => positions[next] = trail
        :ending(ending) => endings[ending] = trail
      }
    }
  }

  decisions = List.filled_by(analysis.enclosures.size, index => {
    player = analysis.enclosures[index].view.player
    first = analysis.enclosures[index].members[0]
    choices = analysis.tree.positions[first].written_branches().map(branch => Choice {
      number: numbers[(index, branch.action)],
      action: branch.action,
      is_dimmed: analysis.better_than(first, branch.action) is not none,
    })

    Decision { player, after: positions[first].latest[player], choices, habit: habits[index] }
  })

  Choices { count: 2 + numbers.size, decisions, positions, endings }
}

// There's always at least one.
pub fn Decision.undimmed(self) -> List<Choice> { @choices.filter(choice => not choice.is_dimmed) }

// What a score at this trail's end adds to a player's expectation, if both make all its choices.
pub fn Trail.stake(self, score: Score) -> Ratio { @chance.mul(Ratio.of(score.units, 1_000_000)) }
