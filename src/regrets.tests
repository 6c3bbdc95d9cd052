import ./guess
import ./habits
import ./model

// `lemke.solve` would hide a fault in either, by using the other.
test "a game's problem is solved both by a guess and without one" (seed: Int) {
  sample = model.duel(seed, max_turns: 5)
  for source in [sample.source(), sample.with_solvable_habits(seed).source()] {
    analysis = Analysis.new(source, effort: 0)
    rows = rows_of(analysis, Choices.new(analysis, habits.find(analysis)))
    expect guess.basic_unknowns(rows) is some(basic) and lemke.confirm(rows, basic) is not none
    expect lemke.search(rows) is not none
  }
}
