// A slow model of what a plan is worth. It's written from the meanings of "stable" and "worth"
// that README.md gives under "Solving a game". It finds a player's best by trying every way that
// she could play. Of the program, it only uses fractions.
import ./model { Sample }
import ./ratio { Ratio }

// Each action's share, by what its chooser has seen and the action's name.
pub type Shares = Map<(Text, Text), Ratio>

// One action of a play. `known` is empty for chance.
data Act { mover: Int?, known: Text, action: Text, probability: Ratio, is_free: Bool }

data Course { acts: List<Act>, scores: List<Ratio> }

// For each player, `ways` has every way to pick one action wherever she chooses freely.
pub type Stakes { courses: List<Course>, ways: List<List<Map<Text, Text>>> }

// Returns none if a player has too many ways to play.
pub fn Stakes.of(sample: Sample, shares: Shares) -> Stakes? {
  var ways: List<List<Map<Text, Text>>> = [[Map()], [Map()]]
  for known, group in sample.look_alikes {
    if sample.has_habit_at(group[0]) { continue }
    edit own = ways[sample.chooser(group[0]) else panic("a player chooses here")]
    for way in replace(edit own, []) {
      for action in sample.actions_at(group[0]) {
        var longer = way
        longer[known] = action
        own.push(longer)
      }
    }

    if own.size > 256 { return none }
  }

  courses = sample.plays.map(play => {
    acts = List.filled_by(play.actions.size, at => {
      (path, action) = (play.actions[..at], play.actions[at])
      (mover, known) = (sample.chooser(path), sample.knowledge(path) else "")
      (odds, total) = play.odds[at]
      is_free = mover is not none and not play.by_habit[at]
      probability = if is_free { shares[(known, action)] } else { Ratio.of(odds, total) }
      Act { mover, known, action, probability, is_free }
    })

    Course { acts, scores: play.scores.map(score => Ratio.of(score, 1_000_000)) }
  })

  Stakes { courses, ways }
}

// The probability of the play, if the player follows `way` from the act numbered `from`. She
// keeps to each habit that it leaves out.
fn Course.likelihood(self, player: Int, way: Map<Text, Text>, from: Int) -> Ratio {
  var product = Ratio.of(1)
  for at, act in @acts {
    if at < from or act.mover != player or not (act.is_free or way.has(act.known)) {
      product = product.mul(act.probability)
    } else if way[act.known] != act.action {
      return Ratio.of(0)
    }
  }

  product
}

fn Course.as_planned(self) -> Ratio { @likelihood(0, Map(), from: @acts.size) }

fn total(ratios: [Ratio]) -> Ratio {
  var sum = Ratio.of(0)
  for ratio in ratios { sum = sum.add(ratio) }
  sum
}

fn largest(ratios: [Ratio]) -> Ratio {
  var most = ratios[0]
  for ratio in ratios { most = most.max(ratio) }
  most
}

pub fn Stakes.expected(self, player: Int) -> Ratio {
  total(@courses.map(course => course.as_planned().mul(course.scores[player])))
}

// A mixture of ways can't do better than the best of them.
pub fn Stakes.best(self, player: Int) -> Ratio {
  largest(@ways[player].map(way => {
    total(
      @courses.map(course => course.likelihood(player, way, from: 0).mul(course.scores[player]))
    )
  }))
}

// Returns none if the plan never leads to a position where the player knows this.
pub fn Stakes.worth(self, player: Int, known: Text, action: Text) -> Ratio? {
  through =
    @courses.filter_map(course => (course, try course.acts.find_where(act => act.known == known)))
  reach = total(through.map(((course, _)) => course.as_planned()))
  if reach.is_zero() { return none }
  gains = @ways[player].filter(way => (way.get(known) else action) == action).map(free => {
    var way = copy free
    way[known] = action  // She takes it even if she has a habit here.
    total(
      through.map(((course, at)) => course.likelihood(player, way, at).mul(course.scores[player]))
    )
  })

  largest(gains).div(reach)
}
