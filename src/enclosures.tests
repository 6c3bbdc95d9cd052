import ./helpers { path_to }
import ./model
import ./parse
import ./tree { unfold }

// Lists each enclosure as the paths of its members.
fn paths(source: Str) -> List<List<List<Text>>> {
  game = parse.game(source)
  positions = unfold(game).positions
  find(game, positions)
    .map(enclosure => { enclosure.members.map(member => path_to(positions[member])) })
}

// Lists the enclosures that have several members, as in "low bet | high bet".
fn shared(steps: Str) -> List<Text> {
  groups = paths("players Ann, Bob\n{steps}\nscore 0, 0").filter(group => group.size > 1)
  groups.map(group => group.map(path => path.join(" ")).join(" | "))
}

test "a hidden card joins Bob's positions, and a disguise hides part of one" {
  expect shared("""
    turn card: chance
      low, high: seen by Ann, Bob as red
      joker: seen by everyone
    turn opening: Ann
      bet, check: seen by Bob
    turn reply: Bob
      call, fold: seen by Ann
    """)
    == ["low bet | high bet", "low check | high check"]
}

test "players remember their own secret actions" {
  expect shared("""
    turn hide: Ann
      left, right: seen by nobody
    turn again: Ann
      stay, swap: seen by nobody
    """)
    .is_empty()
}

test "neither an unseen turn nor a turn's name gives anything away" {
  expect shared("""
    turn card: chance
      low, high: seen by Ann
    turn swap: Ann if card is low
      swap: seen by nobody
    turn against low: Bob if card is low
      call, fold: seen by Ann
    turn against high: Bob if card is high
      fold, call: seen by Ann
    """)
    == ["low swap | high"]
}

test "positions that look the same have to offer the same actions" {
  card = "turn card: chance\n  low, high: seen by Ann\nturn reply: Bob\n  fold: seen by Ann\n"
  start = "Bob can't tell two positions apart, but they offer different actions"
  expect shared(card + "  call if card is low: seen by Ann") fails Mistake {
    line: 4,
    message: "{start}: (fold, call) when card is low, and (fold) when card is high",
  }

  expect shared(card + "  call if card is high: seen by Ann") fails Mistake { .. }
}

test "a refusal shows how the actions differ, even if one has a comma in it" {
  expect shared("""
    turn card: chance
      low, high: seen by Ann
    turn reply: Bob
      call, raise if card is low: seen by Ann
      "call, raise" if card is high: seen by Ann
    """) fails Mistake {
    line: 4,
    message: "Bob can't tell two positions apart, but they offer different actions: "
      + `(call, raise) when card is low, and ("call, raise") when card is high`,
  }
}

test "the enclosures and the refusals are the model's" (seed: Int, is_regular: Bool) {
  sample = model.sample(seed, if is_regular { :regular } else { :uneven })
  if sample.is_consistent() {
    expect paths(sample.source()) == sample.look_alikes.values()
  } else {
    expect paths(sample.source()) fails Mistake { .. }
  }
}
