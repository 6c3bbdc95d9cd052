import big { Integer }
import random
import ./habits
import ./helpers { analyze, path_to }
import ./model
import ./stakes { Shares, Stakes }

// Many shares are 0, so that many enclosures aren't reached.
fn random_plan(choices: Choices, seed: Int) -> List<Split> {
  var rng = random.new(seed)
  choices.decisions.map(decision => {
    if decision.habit is some(habit) { return habit }
    var parts = Map.of(decision.choices, choice => (choice.action, Integer.from_int(rng.below(3))))
    parts[decision.choices[rng.below(decision.choices.size)].action] = Integer.from_int(1)
    Split.new(parts)
  })
}

test "any plan's expected scores, best replies and worths are the model's" (seed: Int) {
  expect_as_modeled(model.duel(seed, max_turns: 4), seed)
}

test "with habits, any plan's scores, best replies and worths are the model's" (seed: Int) {
  expect_as_modeled(model.duel(seed, max_turns: 4).with_solvable_habits(seed), seed)
}

fn expect_as_modeled(sample: model.Sample, seed: Int) {
  analysis = analyze(sample.source())
  choices = Choices.new(analysis, habits.find(analysis))
  plan = random_plan(choices, seed)
  knowledge = analysis.enclosures.map(enclosure => {
    path = path_to(analysis.tree.positions[enclosure.members[0]])
    sample.knowledge(path) else panic("a player chooses here")
  })

  var shares: Shares = Map()
  for index, decision in choices.decisions {
    for choice in decision.choices {
      shares[(knowledge[index], choice.action)] = plan[index].share(choice.action)
    }
  }

  stakes = Stakes.of(sample, shares) else return
  appraisal = Appraisal.new(analysis, choices, plan)
  expect appraisal.expected == [stakes.expected(0), stakes.expected(1)]
  expect appraisal.best == [stakes.best(0), stakes.best(1)]
  expect appraisal.is_stable()
    == [0, 1].all(player => stakes.best(player) == stakes.expected(player))
  for index, decision in choices.decisions {
    for at, choice in decision.choices {
      expect appraisal.worths[index].map(worths => worths[at])
        == stakes.worth(decision.player, knowledge[index], choice.action)
    }
  }
}
