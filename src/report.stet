// Writes out a solved game's plan. README.md describes the report.
import printf
import ./analysis { Analysis }
import ./grid { Grid }
import ./key
import ./solution { Solution }
import ./tree { Tree }

pub fn write(analysis: Analysis, solution: Solution) -> Text {
  var lines = List<Text>()
  for player, name in analysis.game.players {
    lines.push("{name} expects {solution.appraisal.expected[player].to_fixed(3)}")
  }

  if not has_constant_total(analysis.tree) { lines.push("Other plans may be stable too") }

  for index, entry in key.entries(analysis, Grid.new(analysis.tree)) {
    worths = solution.appraisal.worths[entry.enclosure]
    decision = solution.choices.decisions[entry.enclosure]
    var heading = "{index + 1}. {entry.text}"
    if decision.habit is not none { heading.add(" (habit)") }
    if worths is none { heading.add(" (not reached)") }
    lines.push(heading)
    for at, choice in decision.choices {
      share = solution.plan[entry.enclosure].share(choice.action)
      worth = if worths is some(known) { ", worth {known[at].to_fixed(3)}" } else { "" }
      lines.push("  {choice.action}: {share.to_percent()}{worth}")
    }
  }

  // A name can hold a terminal's escape codes.
  lines.map(line => printf.replace_control_chars(line) + "\n").join("")
}

// Two scores may add up to more than a score can hold.
fn has_constant_total(tree: Tree) -> Bool {
  totals = tree.endings.map(ending => i128(ending.scores[0].units) + ending.scores[1].units)
  totals.all(total => total == totals[0])
}
