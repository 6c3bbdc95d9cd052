// Random games, and a slow model of them that's written from the spec and calls none of the
// program. The model names a position by its path, which is the list of actions that lead to it.
import random

type Visibility = hidden | plain | disguised

data SampleAction { name: Text, visibility: List<Visibility> }

// `mover` is none for chance. `only_after` is an earlier turn and the action that it has to take.
data SampleTurn { mover: Int?, only_after: (Int, Text)?, actions: List<SampleAction> }

pub data Play { turns: List<Int>, actions: List<Text>, scores: List<Int> }

pub type Sample { player_count: Int, turns: List<SampleTurn>, pub readonly plays: List<Play> }

const action_names: List<Text> = ["a", "b", "c"]

// If `is_regular`, each player always has the same actions, so look-alike positions can't differ.
pub fn sample(seed: Int, is_regular: Bool = true, max_turns: Int = 5) -> Sample {
  var rng = random.new(seed), turns = List<SampleTurn>()
  player_count = 1 + rng.below(3)
  usual_counts = List.filled_by(player_count, _ => 2 + rng.below(4) / 3)
  for index in 0..max_turns - rng.below(3) {
    var mover: Int? = if rng.chance(0.25) { none } else { rng.below(player_count) }
    var only_after: (Int, Text)? = none
    if index > 0 and rng.chance(0.5) {
      // A twin of the last turn, for another earlier action, makes enclosures that span turns.
      var earlier = rng.below(index)
      if turns[index - 1].only_after is some((last_earlier, _)) and rng.chance(0.7) {
        earlier = last_earlier
        mover = turns[index - 1].mover
      }

      only_after = (earlier, turns[earlier].actions[rng.below(turns[earlier].actions.size)].name)
    }

    count = if is_regular and mover is some(who) { usual_counts[who] } else { 1 + rng.below(3) }
    var actions = List<SampleAction>(), visibility = List<Visibility>()
    for name in action_names[..count] {
      if actions.is_empty() or rng.chance(0.3) {
        visibility = List.filled_by(player_count, _ => Visibility.all[max(rng.below(4) - 1, 0)])
      }

      actions.push(SampleAction { name, visibility })
    }

    if rng.chance(0.5) { actions.reverse() }
    turns.push(SampleTurn { mover, only_after, actions })
  }

  var plays = all_plays(turns)
  for edit play in plays {
    play.scores = List.filled_by(player_count, _ => rng.below(5) - 2)
  }

  Sample { player_count, turns, plays }
}

fn all_plays(turns: [SampleTurn]) -> List<Play> {
  var plays: List<Play> = [Play { turns: [], actions: [], scores: [] }]
  for index, turn in turns {
    for play in replace(edit plays, []) {
      if turn.only_after is some((earlier, needed))
          and not (play.turns.find(earlier) is some(at) and play.actions[at] == needed) {
        plays.push(play)
        continue
      }

      for action in turn.actions {
        plays.push(Play {
          turns: play.turns + [index],
          actions: play.actions + [action.name],
          scores: [],
        })
      }
    }
  }

  plays
}

pub fn Sample.source(self) -> Text {
  players = List.filled_by(@player_count, player => "P{player}")
  var source = "players {players.join(", ")}\n"
  for index, turn in @turns {
    source.add("turn t{index}: {turn.mover.map(player => "P{player}") else "chance"}")
    if turn.only_after is some((earlier, action)) { source.add(" if t{earlier} is {action}") }
    for action in turn.actions {
      var witnesses = List<Text>()
      for player, visibility in action.visibility {
        if turn.mover == player or visibility == :hidden { continue }
        witnesses.push(if visibility == :plain { "P{player}" } else { "P{player} as a" })
      }

      if witnesses.is_empty() { witnesses.push("nobody") }
      source.add("\n  {action.name}: seen by {witnesses.join(", ")}")
    }

    source.add("\n")
  }

  for play in @plays {
    tests = List.filled_by(play.turns.size, at => "t{play.turns[at]} is {play.actions[at]}")
    source.add("score {play.scores.map(score => "{score}").join(", ")} if {tests.join(" and ")}\n")
  }

  source
}

fn Sample.plays_through(self, path: [Text]) -> List<Play> {
  @plays.filter(play => play.actions.first_items(path.size) == path)
}

// The player who chooses at this position, or none for chance.
pub fn Sample.chooser(self, path: [Text]) -> Int? {
  @turns[@plays_through(path)[0].turns[path.size]].mover
}

pub fn Sample.actions_at(self, path: [Text]) -> Set<Text> {
  Set.of(@plays_through(path).map(play => play.actions[path.size]))
}

// The chooser and all that they have seen, as text. It's none where chance moves.
pub fn Sample.knowledge(self, path: [Text]) -> Text? {
  player = try @chooser(path)
  play = @plays_through(path)[0]
  var knowledge = "{player} saw"
  for at, name in path {
    turn = @turns[play.turns[at]]
    action = turn.actions.first_where(action => action.name == name) else panic("it was played")
    visibility = if turn.mover == player { Visibility.plain } else { action.visibility[player] }
    match visibility {
      :hidden => {}
      :plain => knowledge.add(" {turn.mover else -1}:{name}")
      :disguised => knowledge.add(" {turn.mover else -1}:a")
    }
  }

  knowledge
}

// Every position, grouped by what its chooser knows.
pub fn Sample.look_alikes(self) -> Map<Text, List<List<Text>>> {
  var groups = Map<Text, List<List<Text>>>()
  for play in @plays {
    for size in 0..play.actions.size {
      path = copy play.actions[..size]
      if @knowledge(path) is some(known) { groups.get_or_insert(known, []).push_unique(path) }
    }
  }

  groups
}

// Whether every play after `action` scores less for the chooser than every play after
// `alternative`, from each position that looks like this one.
pub fn Sample.loses_to(self, path: [Text], action: Text, alternative: Text) -> Bool {
  player = @chooser(path) else return false
  known = @knowledge(path) else return false
  @look_alikes()[known].all(position => {
    @plays_through(position + [action]).all(play => {
      @plays_through(position + [alternative])
        .all(other => play.scores[player] < other.scores[player])
    })
  })
}

pub fn Sample.is_dimmed(self, path: [Text], action: Text) -> Bool {
  @actions_at(path).any(alternative => @loses_to(path, action, alternative))
}
