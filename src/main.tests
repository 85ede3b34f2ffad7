// These tests run the real main on a simulated machine. So do those in command/, which has a file
// for each subject, and uses the helpers here.
import server/scenarios { CommandResult, run_command, write_file }

pub const sweater = "--chest 288 --neck 96 --depth 56 --max-run 5"

pub fn with_tool(scene: fn()) {
  three = "checks\n#.\n.#\n\nteeth\n..#.\n.###\n####\n\nseeds\n#.\n"
  files: List<(Text, Text)> = [
    ("mine.txt", "checks\n#.\n.#\n\nspot\n...#...\n"),
    ("wide.txt", "wide\n#.#.#.#.#.#.\n.#.#.#.#.#.#\n"),
    ("three.txt", three),
    ("four.txt", "{three}\nlittle crosses\n..#.\n.###\n..#.\n"),
    ("rope.txt", "rope\n#.#.##.#..#.\n"),
    ("ragged.txt", "checks\n#.\n.#.\n"),
    ("empty.txt", "// nothing yet\n"),
  ]
  scenarios.run(main, autostart: false, files: files.map(x => (x.0, x.1.bytes)), scene)
}

// How a run ends when an option or the collection is wrong.
pub fn mistake(message: Str) -> CommandResult {
  CommandResult { exit_code: 2, stderr: "yoke: {message}\n" }
}

pub fn pattern_for(arguments: Str) -> Text {
  outcome = run_command(arguments)
  expect outcome.exit_code == 0
  outcome.stdout
}

// The two lines that every pattern begins with.
pub fn heading(summary: Str) -> Text {
  """
    Round yoke: {summary}
    Knit from the chest up. Rounds begin at the center back. Plain rounds are in MC.
    """
}

// The lines that list the default yarns, for one band and for several.
pub const cream_and_navy = "MC: cream (#f4ecdc)\nCC: navy (#1f3a5f)"
pub const cream_navy_and_rust = "MC: cream (#f4ecdc)\nCC1: navy (#1f3a5f)\nCC2: rust (#b0452b)"

test "the built-in motifs make a sweater" with scenarios {
  with_tool(() => {
    outcome = run_command(sweater)
    expect outcome.exit_code == 0
    expect outcome.stdout.starts_with("Round yoke: 288 to 96 sts in 56 rounds")
  })
}

test "a knitter's own motifs are used, and she's told which were left out" with scenarios {
  with_tool(() => {
    outcome = run_command("mine.txt {sweater}")
    expect outcome.exit_code == 0
    expect outcome.stdout.contains("Band 1, checks") and not outcome.stdout.contains("spot")
    expect outcome.stderr.starts_with("Left out spot: it has a run of 6 in one color.\n")
  })
}

test "a collection can have a byte order mark, CRLF, comments and indents" with scenarios {
  with_tool(() => {
    hooks = "  hooks \r\n  ##.\r\n// the bottom row\r\n  #..\r\n"
    write_file("m.txt", "\u{feff}// mine\r\n\r\n{hooks} \r\n\r\nspot\r\n..#..")
    stdout = """
      {heading("12 to 8 sts in 4 rounds, in 4 wedges")}
      {cream_and_navy}

      Round 1:   k12

      Band 1, hooks: 4 repeats of 3 = 12 sts
      Round 2:   (k2 MC, k1 CC) 4 times
      Round 3:   (k1 MC, k2 CC) 4 times

      Round 4:   (k1, k2tog) 4 times; 8 sts remain

      """
    stderr = "Left out spot: it has a run of 4 in one color.\nSaved yoke.svg and chart.svg\n"
    expect run_command("m.txt --chest 12 --neck 8 --depth 4 --max-run 3")
      == CommandResult { exit_code: 0, stdout, stderr }
  })
}

test "a bad collection is refused" with scenarios {
  with_tool(() => {
    expect run_command("none.txt {sweater}") == mistake("\"none.txt\": no such file or folder")
    expect run_command("empty.txt {sweater}") == mistake("empty.txt has no motifs")
    expect run_command("ragged.txt {sweater}")
      == mistake("ragged.txt, line 3: this row isn't as wide as the motif's first")
  })
}

test "bad options are refused" with scenarios {
  with_tool(() => {
    mistakes: List<(Text, Text)> = [
      ("--chest 96 --neck 97 --depth 56 --max-run 5", "--neck can't be more than --chest"),
      ("--chest 2001 --neck 96 --depth 56 --max-run 5", "--chest"),
      ("--chest 288 --neck 96 --depth 0 --max-run 5", "--depth"),
      ("--chest 288 --neck 96 --depth 56", "--max-run"),
      ("{sweater} --main fluffy", "--main"),
      ("{sweater} --contrast transparent", "--contrast"),
    ]
    for (arguments, option) in mistakes {
      outcome = run_command(arguments)
      expect outcome.exit_code == 2 and outcome.stderr.contains(option)
    }
  })
}
