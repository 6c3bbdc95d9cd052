// These tests run the real main on a simulated machine.
import server/scenarios { CommandResult, read_file, read_file_bytes, run_command, write_file }
import ./drawing { read_svg }
import ./helpers { analyze, rare_bluff }

const bluff: [u8] = embed "../examples/bluff.game"
const kuhn: [u8] = embed "../examples/kuhn.game"
const old_picture = "<svg/>"

fn with_tool(scene: fn()) {
  scenarios.run(main, autostart: false, () => {
    write_file("bluff.game", bluff)
    write_file("kuhn.game", kuhn)
    scene()
  })
}

fn refusal(exit_code: u8, message: Str) -> CommandResult {
  CommandResult { exit_code, stderr: "game-tree: {message}\n" }
}

test "the picture is the same whether it's printed or saved" with scenarios {
  with_tool(() => {
    printed = run_command("bluff.game")
    expect printed.exit_code == 0 and printed.stderr == ""
    expect read_svg(printed.stdout).dimmed.keys() == [["high", "fold"]]
    expect run_command("", input: bluff.utf8_lossy()) == printed
    expect run_command("bluff.game -o out.svg") == CommandResult {}
    expect read_file("out.svg") == printed.stdout
  })
}

test "in Kuhn poker, calling with the jack and folding the king are dimmed" with scenarios {
  with_tool(() => {
    dimmed = read_svg(run_command("kuhn.game").stdout).dimmed.map(path => path.join(", "))
    expect dimmed.sorted() == [
      "J K, bet, fold",
      "J K, check, bet, call",
      "J Q, check, bet, call",
      "K J, bet, call",
      "K J, check, bet, fold",
      "K Q, check, bet, fold",
      "Q J, bet, call",
      "Q K, bet, fold",
    ]
  })
}

test "the command reorders Kuhn poker, so that its enclosures break just twice" with scenarios {
  with_tool(() => {
    expect read_svg(run_command("kuhn.game").stdout).breaks() == 2
  })
}

test "a mistake in the game leaves the last picture alone" with scenarios {
  with_tool(() => {
    write_file("out.svg", old_picture)
    expect run_command("-o out.svg", input: "players Ann\nturn bid: Bob")
      == refusal(1, `line 2: there's no player called "Bob"`)
    expect read_file("out.svg") == old_picture
  })
}

test "look-alikes with different actions are reported, and nothing is drawn" with scenarios {
  with_tool(() => {
    write_file("out.svg", old_picture)
    uneven = """
      players Ann
      turn card: chance
        low, high: seen by nobody
      turn bid: Ann
        pass: seen by nobody
        raise if card is high: seen by nobody
      score 0
      """
    expect run_command(each("", "-o out.svg"), input: uneven) == refusal(
      1,
      "line 4: Ann can't tell two positions apart, but they offer different actions: "
        + "(pass) when card is low, and (pass, raise) when card is high",
    )
    expect read_file("out.svg") == old_picture
  })
}

test "a mistake that's on no one line is reported without a number" with scenarios {
  with_tool(() => {
    expect run_command("", input: "players Ann\nturn bid: Ann\n  up: seen by nobody")
      == refusal(1, "no score applies when bid is up")
  })
}

test "a turn or a score that no play reaches gets a warning, and the rest is drawn" with scenarios {
  with_tool(() => {
    turns = ["bid", "late"].map(name => "turn {name}: Ann\n  up: seen by nobody\nscore 1\n")
    result = run_command("", input: "players Ann\n" + turns.join(""))
    expect result.exit_code == 0 and read_svg(result.stdout).plays.size == 1
    expect result.stderr
      == [5, 7].map(line => "game-tree: warning: no play reaches line {line}\n").join("")
  })
}

test "files that can't be read or written have their own exit codes" with scenarios {
  with_tool(() => {
    expect run_command("missing") == refusal(2, `"missing": no such file or folder`)
    write_file("binary", [u8(0xff)])
    expect run_command("binary") == refusal(2, "the game isn't UTF-8 text")
    expect run_command("bluff.game --wrong").exit_code == 2
    expect run_command("bluff.game -o missing/out.svg").exit_code == 3
    expect run_command("bluff.game -o ./bluff.game")
      == refusal(2, "the picture would overwrite the game, whose file isn't a picture")
    expect read_file("bluff.game") == bluff.utf8_lossy()
  })
}

test "a game that's piped in isn't replaced by its picture" with scenarios {
  with_tool(() => {
    result = run_command("--solve -o bluff.game", input: bluff.utf8_lossy())
    expect read_file("bluff.game") == bluff.utf8_lossy()
    expect result == refusal(2, `"bluff.game" isn't a picture, so -o won't replace it`)
  })
}

test "-o replaces a file just if it's empty or begins with <svg" (rest: List<u8>) with scenarios {
  set_time_limit(120s)
  contents = concat([each("", "<sv", "<svg", "<SVG", " <svg", "<?xml?><svg"), rest])
  command = each("bluff.game", "bluff.game --solve")
  with_tool(() => {
    fresh = run_command("{command} -o new.svg")
    write_file("out.svg", contents)
    result = run_command("{command} -o out.svg")
    if contents.is_empty() or contents.starts_with("<svg") {
      expect result == fresh and read_file("out.svg") == read_file("new.svg")
    } else {
      expect result == refusal(2, `"out.svg" isn't a picture, so -o won't replace it`)
      expect read_file_bytes("out.svg") == contents
    }
  })
}

test "whatever fails, another game's file is left as it was" with scenarios {
  with_tool(() => {
    simulate(() => {
      expect run_command("bluff.game --solve -o kuhn.game").stdout == ""
    })

    expect read_file("kuhn.game") == kuhn.utf8_lossy()
  })
}

test "a game that can't be examined isn't taken for some other file" with scenarios {
  with_tool(() => {
    FileInfo.stat.answer_next(:failed(:other))
    result = run_command("bluff.game -o ./bluff.game")
    expect read_file("bluff.game") == bluff.utf8_lossy()
    expect result.exit_code == 3
  })
}

test "whatever fails, the game is left as it was" with scenarios {
  out = each("bluff.game", "./bluff.game", "out.svg")
  with_tool(() => {
    simulate(() => { _ = run_command("bluff.game -o {out}") })
    expect read_file("bluff.game") == bluff.utf8_lossy()
  })
}

test "whatever fails, the picture is the old one or the whole new one" with scenarios {
  with_tool(() => {
    write_file("out.svg", old_picture)
    scenarios.check_all_or_nothing("bluff.game -o out.svg")
  })
}

test "--solve prints the same report whether or not it saves a picture" with scenarios {
  with_tool(() => {
    write_file("rare.game", rare_bluff())
    printed = run_command("--solve", input: rare_bluff())
    expect printed.exit_code == 0 and printed.stderr == ""
    expect printed.stdout.starts_with("Ann expects -0.333\nBob expects 0.333\n1. Ann has seen high")
    expect printed.stdout.ends_with("  fold: 33.3%, worth -1.000\n")
    expect run_command("rare.game --solve -o rare.svg") == printed

    saved = read_svg(read_file("rare.svg") else panic("the picture wasn't saved"))
    expect saved.branches[["low"]].percentage?.text == "75.0%"
    expect saved.branches[["low", "bet"]].percentage?.text == "11.1%"
    expect saved.with_class("expected").map(tag => tag.text) == ["−0.333", "+0.333"]
  })
}

test "--solve reports a habit, and saves it in the picture with its answer" with scenarios {
  with_tool(() => {
    write_file("timid.game", rare_bluff(reply: ["call, fold: seen by Ann: odds 1, 2"]))
    result = run_command("timid.game --solve -o timid.svg")
    expect result.exit_code == 0 and result.stderr == ""
    expect result.stdout.starts_with("Ann expects 0.333\nBob expects -0.333\n")
    expect result.stdout.contains("3. Bob has seen bet (Ann) (habit)\n")

    saved = read_svg(read_file("timid.svg") else panic("the picture wasn't saved"))
    expect saved.branches[["low", "bet"]].percentage?.text == "100.0%"
    expect saved.branches[["low", "bet", "call"]].percentage?.text == "33.3%"
  })
}

test "wrong odds are a mistake at their line" with scenarios {
  with_tool(() => {
    expect run_command("", input: rare_bluff().replace("odds 1, 3", "odds 1, 3, 2"))
      == refusal(1, "line 3: expected odds for 2 actions, but found 3")
    expect run_command("--solve", input: rare_bluff().replace("odds 1, 3", "odds 0, 3"))
      == refusal(1, `line 3: odds are whole numbers from 1 to 1,000,000, and "0" isn't one`)
    expect run_command("--solve", input: rare_bluff(reply: [
      "call, fold: seen by Ann: odds 1, 2, 3",
    ])) == refusal(1, "line 8: expected odds for 2 actions, but found 3")
  })
}

test "--solve refuses three players, and leaves the last picture alone" with scenarios {
  habit = each("", ": odds 2, 1")
  with_tool(() => {
    write_file("out.svg", old_picture)
    three = """
      players Ann, Bob, Cy
      turn move: Ann
        left, right: seen by nobody{habit}
      score 1, 0, -1 if move is left
      score 0, 1, -1
      """
    expect run_command(each("--solve", "--solve -o out.svg"), input: three)
      == refusal(1, "only a game of two players can be solved, and this one has 3")
    expect read_file("out.svg") == old_picture
  })
}

test "a habit that depends on a hidden card is drawn, but --solve refuses it" with scenarios {
  with_tool(() => {
    write_file("out.svg", old_picture)
    peeking = rare_bluff(reply: [
      "call, fold if card is high: seen by Ann",
      "call, fold if card is low: seen by Ann: odds 3, 1",
    ])
    expect run_command(each("--solve", "--solve -o out.svg"), input: peeking) == refusal(
      1,
      "line 7: Bob can't tell two positions apart, so no plan can have "
        + "a free choice when card is high and opening is bet, "
        + "and the habit (call: 3, fold: 1) when card is low and opening is bet",
    )
    expect read_file("out.svg") == old_picture

    drawn = read_svg(run_command("", input: peeking).stdout)
    expect drawn.branches[["low", "bet", "call"]].percentage?.text == "75.0%"
    expect drawn.branches[["high", "bet", "call"]].percentage is none
  })
}

test "--solve still warns of a line that no play reaches" with scenarios {
  with_tool(() => {
    expect run_command("--solve", input: rare_bluff() + "\nscore 9, 9") == CommandResult {
      stdout: run_command("--solve", input: rare_bluff()).stdout,
      stderr: "game-tree: warning: no play reaches line 12\n",
    }
  })
}

test "there's no report if the picture has nowhere to go" with scenarios {
  (out, exit_code) = each(("-", 2), ("./bluff.game", 2), ("missing/out.svg", 3))
  with_tool(() => {
    result = run_command("bluff.game --solve -o {out}")
    expect result.exit_code == exit_code and result.stdout == "" and result.stderr != ""
    expect read_file("bluff.game") == bluff.utf8_lossy()
  })
}

test "whatever fails, a report is only printed once its picture is saved" with scenarios {
  with_tool(() => {
    simulate(() => {
      result = run_command("bluff.game --solve -o out.svg")
      if result.stdout != "" { expect read_file("out.svg")?.ends_with("</svg>\n") == true }
    })

    expect read_file("bluff.game") == bluff.utf8_lossy()
  })
}

// Bob replies to a card that he doesn't see. The replies start on line 5.
fn unseen_card(replies: [Str]) -> Text {
  """
    players Ann, Bob
    turn card: chance
      high, low: seen by Ann
    turn reply: Bob
      {replies.join("\n  ")}
    score 0, 0

    """
}

const sure_call = """
  players Ann, Bob
  turn card: chance
    high, low: seen by Ann: odds 1, 3
  turn reply: Bob
    call, fold: seen by Ann
  score 1, -1 if reply is fold
  score 0, 0 if card is high
  score -2, 2

  """

const sure_call_picture: [u8] = embed "../test/expected/sure_call.svg"

test "a picture with odds, an enclosure and dimming is the same, byte for byte" with scenarios {
  with_tool(() => {
    expect run_command("", input: sure_call)
      == CommandResult { stdout: sure_call_picture.utf8_lossy() }
  })
}

test "--solve mixes the actions of an enclosure that spans two turns" with scenarios {
  source = """
    players Ann, Bob
    turn hide: Ann
      left, right: seen by nobody
    turn shuffle: Ann if hide is left
      wait: seen by nobody
    turn early: Bob if hide is left
      left, right: seen by Ann
    turn late: Bob if hide is right
      right, left: seen by Ann
    score -2, 2 if early is left
    score -1, 1 if late is right
    score 1, -1
    score 9, 9

    """
  stdout = """
    Ann expects -0.200
    Bob expects 0.200
    1. Ann has seen nothing
      left: 40.0%, worth -0.200
      right: 60.0%, worth -0.200
    2. Ann has seen left (Ann)
      wait: 100.0%, worth -0.200
    3. Bob has seen nothing
      left: 40.0%, worth 0.200
      right: 60.0%, worth 0.200

    """
  with_tool(() => {
    expect run_command("--solve", input: source)
      == CommandResult { stdout, stderr: "game-tree: warning: no play reaches line 13\n" }
  })
}

test "an action can't depend on a card that only the other player sees" with scenarios {
  source = unseen_card(["fold: seen by Ann", "call if card is low: seen by Ann"])
  with_tool(() => {
    expect run_command("", input: source) == refusal(
      1,
      "line 4: Bob can't tell two positions apart, but they offer different actions: "
        + "(fold) when card is high, and (fold, call) when card is low",
    )
  })
}

test "--solve refuses look-alikes with two different habits" with scenarios {
  source = unseen_card([
    "call, fold if card is high: seen by Ann: odds 1, 2",
    "call, fold if card is low: seen by Ann: odds 2, 1",
  ])
  with_tool(() => {
    expect run_command("--solve", input: source) == refusal(
      1,
      "line 4: Bob can't tell two positions apart, so no plan can have "
        + "the habit (call: 1, fold: 2) when card is high, "
        + "and the habit (call: 2, fold: 1) when card is low",
    )
  })
}

test "--solve says why its picture can't be saved, and prints no report" with scenarios {
  with_tool(() => {
    write_file("my.game", sure_call)
    expect run_command("my.game --solve -o ./my.game")
      == refusal(2, "the picture would overwrite the game, whose file isn't a picture")
    expect read_file("my.game") == sure_call
    expect run_command("--solve -o missing/out.svg", input: sure_call)
      == refusal(3, `couldn't write the picture: "missing/out.svg": no such file or folder`)
  })
}

test "a missing colon is named, even if a name has swallowed what follows it" with scenarios {
  with_tool(() => {
    expect run_command("", input: unseen_card(["call, fold: seen by Ann odds 1, 2"])) == refusal(
      1,
      `line 5: a colon is missing before "odds", or else there's no player called "Ann odds 1"`,
    )
    expect run_command("", input: unseen_card(["call, fold if card is high or low seen by Ann"]))
      == refusal(
        1,
        `line 5: a colon is missing before "seen", or else `
          + `the turn "card" has no action called "low seen by Ann"`,
      )
  })
}

test "a damaged game is drawn or refused, and never panics" (position: u16, new_byte: u8?) {
  var source = copy kuhn
  index = Int(position) % source.size
  if new_byte is some(byte) { source[index] = byte } else { source.truncate(index) }
  analysis = analyze(source.utf8_lossy()) catch _ { return }
  expect picture.draw(analysis).ends_with("</svg>\n")
}
