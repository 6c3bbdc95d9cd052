// A stable plan for a game of two players, and what it's worth.
import ./analysis { Analysis }
import ./appraisal { Appraisal }
import ./choices { Choices }
import ./equilibrium
import ./game { Mistake }
import ./habits
import ./split { Split }

pub type Solution {
  pub readonly choices: Choices,
  pub readonly plan: List<Split>,  // for each enclosure
  pub readonly appraisal: Appraisal,
}
  claim @appraisal.expected == @appraisal.best

pub fn Solution.new(analysis: Analysis) -> Solution {
  claim succeeds == (analysis.game.players.size == 2 and habits.all_agree(analysis))

  // The plan that's given is the one that was appraised.
  claim if succeeds and Appraisal.new(analysis, result.choices, result.plan) returns appraisal {
    identical(result.appraisal, appraisal)
  }

  // An action that has any part of a free choice isn't dimmed there.
  claim if succeeds {
    result.plan.size == analysis.enclosures.size and every index, enclosure in analysis.enclosures {
      every action, _ in result.plan[index].parts {
        analysis.tree.positions[enclosure.members[0]].has_habit()
          or analysis.better_than(enclosure.members[0], action) is none
      }
    }
  }

  // Each habit is followed exactly, at every position that has it.
  claim if succeeds {
    result.plan.size == analysis.enclosures.size and every index, enclosure in analysis.enclosures {
      every member in enclosure.members {
        if analysis.tree.positions[member].has_habit() {
          habits.follows_odds(result.plan[index], analysis.tree.positions[member])
        }
      }
    }
  }

  count = analysis.game.players.size
  if count != 2 {
    fail Mistake {
      line: none,
      message: "only a game of two players can be solved, and this one has {count}",
    }
  }

  choices = Choices.new(analysis, habits.find(analysis))
  plan = equilibrium.find(analysis, choices)

  // The appraisal knows nothing of how the plan was found, and lets players take dimmed actions.
  appraisal = Appraisal.new(analysis, choices, plan)
  if not appraisal.is_stable() { panic("the plan that was found isn't stable") }
  Solution { choices, plan, appraisal }
}
