// These tests run the real main on a simulated machine.
import server/scenarios { CommandResult, read_file, run_command, write_file }
import ./drawing { read_svg }

const bluff: [u8] = embed "../examples/bluff.game"
const kuhn: [u8] = embed "../examples/kuhn.game"

fn with_tool(scene: fn()) {
  scenarios.run(main, autostart: false, () => {
    write_file("bluff.game", bluff)
    write_file("kuhn.game", kuhn)
    scene()
  })
}

fn refusal(exit_code: u8, message: Str) -> CommandResult {
  CommandResult { exit_code, stderr: "game-tree: {message}\n" }
}

test "the picture is the same whether it's printed or saved" with scenarios {
  with_tool(() => {
    printed = run_command("bluff.game")
    expect printed.exit_code == 0 and printed.stderr == ""
    expect read_svg(printed.stdout).dimmed.keys() == [["high", "fold"]]
    expect run_command("", input: bluff.utf8_lossy()) == printed
    expect run_command("bluff.game -o out.svg") == CommandResult {}
    expect read_file("out.svg") == printed.stdout
  })
}

test "in Kuhn poker, calling with the jack and folding the king are dimmed" with scenarios {
  with_tool(() => {
    dimmed = read_svg(run_command("kuhn.game").stdout).dimmed.map(path => path.join(", "))
    expect dimmed.sorted() == [
      "J K, bet, fold",
      "J K, check, bet, call",
      "J Q, check, bet, call",
      "K J, bet, call",
      "K J, check, bet, fold",
      "K Q, check, bet, fold",
      "Q J, bet, call",
      "Q K, bet, fold",
    ]
  })
}

test "the command reorders Kuhn poker, so that its enclosures break just twice" with scenarios {
  with_tool(() => {
    expect read_svg(run_command("kuhn.game").stdout).breaks() == 2
  })
}

test "a mistake in the game leaves the last picture alone" with scenarios {
  with_tool(() => {
    write_file("out.svg", "old")
    expect run_command("-o out.svg", input: "players Ann\nturn bid: Bob")
      == refusal(1, `line 2: there's no player called "Bob"`)
    expect read_file("out.svg") == "old"
  })
}

test "look-alikes with different actions are reported, and nothing is drawn" with scenarios {
  with_tool(() => {
    write_file("out.svg", "old")
    uneven = """
      players Ann
      turn card: chance
        low, high: seen by nobody
      turn bid: Ann
        pass: seen by nobody
        raise if card is high: seen by nobody
      score 0
      """
    expect run_command(each("", "-o out.svg"), input: uneven) == refusal(
      1,
      "line 4: Ann can't tell two positions apart, but they offer different actions: "
        + "(pass) when card is low, and (pass, raise) when card is high",
    )
    expect read_file("out.svg") == "old"
  })
}

test "a mistake that's on no one line is reported without a number" with scenarios {
  with_tool(() => {
    expect run_command("", input: "players Ann\nturn bid: Ann\n  up: seen by nobody")
      == refusal(1, "no score applies when bid is up")
  })
}

test "a turn or a score that no play reaches gets a warning, and the rest is drawn" with scenarios {
  with_tool(() => {
    turns = ["bid", "late"].map(name => "turn {name}: Ann\n  up: seen by nobody\nscore 1\n")
    result = run_command("", input: "players Ann\n" + turns.join(""))
    expect result.exit_code == 0 and read_svg(result.stdout).plays.size == 1
    expect result.stderr
      == [5, 7].map(line => "game-tree: warning: no play reaches line {line}\n").join("")
  })
}

test "files that can't be read or written have their own exit codes" with scenarios {
  with_tool(() => {
    expect run_command("missing") == refusal(2, `"missing": no such file or folder`)
    write_file("binary", [u8(0xff)])
    expect run_command("binary") == refusal(2, "the game isn't UTF-8 text")
    expect run_command("bluff.game --wrong").exit_code == 2
    expect run_command("bluff.game -o missing/out.svg").exit_code == 3
    expect run_command("bluff.game -o ./bluff.game").exit_code == 2
    expect read_file("bluff.game") == bluff.utf8_lossy()
  })
}

test "a game that can't be examined isn't taken for some other file" with scenarios {
  with_tool(() => {
    FileInfo.stat.answer_next(:failed(:other))
    result = run_command("bluff.game -o ./bluff.game")
    expect read_file("bluff.game") == bluff.utf8_lossy()
    expect result.exit_code == 3
  })
}

test "whatever fails, the game is left as it was" with scenarios {
  out = each("bluff.game", "./bluff.game", "out.svg")
  with_tool(() => {
    simulate(() => { _ = run_command("bluff.game -o {out}") })
    expect read_file("bluff.game") == bluff.utf8_lossy()
  })
}

test "whatever fails, the picture is the old one or the whole new one" with scenarios {
  with_tool(() => {
    write_file("out.svg", "old")
    scenarios.check_all_or_nothing("bluff.game -o out.svg")
  })
}

test "a damaged game is drawn or refused, and never panics" (position: u16, new_byte: u8?) {
  var source = copy kuhn
  index = Int(position) % source.size
  if new_byte is some(byte) { source[index] = byte } else { source.truncate(index) }
  analysis = Analysis.new(source.utf8_lossy(), effort: 30_000) catch _ { return }
  expect picture.draw(analysis).ends_with("</svg>\n")
}
