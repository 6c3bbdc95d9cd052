import ./model

test "the lines that no play reaches are the model's" (seed: Int) {
  sample = model.drawable(seed)
  expect Analysis.new(sample.source(), effort: 0).unreached_lines() == sample.unreached_lines()
}

// A change to the generator could leave every test passing, on games that are too plain to matter.
test "the random games use all of the format, and often reach the hard cases" {
  set_time_limit(120s)
  seeds = List.filled_by(300, seed => seed)
  sources = seeds.map(seed => model.drawable(seed).source())
  for words in [" or t", " or bet", " and ", " is not ", "everyone as ", ", everyone", ".25"] {
    expect sources.count(source => source.contains(words)) >= 15
  }

  games = sources.map(source => Analysis.new(source, effort: 0))
  expect games.count(has_score_between_turns) >= 15
  expect games.count(has_action_with_condition) >= 15
  expect games.count(has_enclosure_across_turns) >= 15
  expect games.count(has_dimming_in_shared_enclosure) >= 15
  expect games.count(analysis => not analysis.unreached_lines().is_empty()) >= 15
  expect seeds.count(seed => not model.sample(seed, :uneven).is_consistent()) >= 15
  for flaw in model.Flaw.all {
    expect seeds.count(seed => model.sample(seed, :careless).flaws.has(flaw)) >= 15
  }
}

fn has_score_between_turns(analysis: Analysis) -> Bool {
  analysis.tree.endings.any(ending => {
    analysis.tree.positions.any(position => position.step > ending.step)
  })
}

fn has_action_with_condition(analysis: Analysis) -> Bool {
  analysis.tree.positions.any(position => {
    position.branches.size < analysis.game.turn_at(position.step).offers.size
  })
}

fn has_enclosure_across_turns(analysis: Analysis) -> Bool {
  analysis.enclosures.any(enclosure => {
    Set.of(enclosure.members.map(member => analysis.tree.positions[member].step)).size > 1
  })
}

fn has_dimming_in_shared_enclosure(analysis: Analysis) -> Bool {
  analysis.enclosure_of.any((_, enclosure) => {
    analysis.enclosures[enclosure].members.size > 1 and not analysis.verdicts[enclosure].is_empty()
  })
}
