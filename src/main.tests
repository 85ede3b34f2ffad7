// These tests run the real main on a simulated machine.
import server/scenarios { CommandResult, run_command }

const sweater = "--chest 288 --neck 96 --depth 56 --max-run 5"

fn with_tool(scene: fn()) {
  files = [
    ("mine.txt", "checks\n#.\n.#\n\nspot\n...#...\n"),
    ("wide.txt", "wide\n#.#.#.#.#.#.\n.#.#.#.#.#.#\n"),
    ("ragged.txt", "checks\n#.\n.#.\n"),
    ("empty.txt", "// nothing yet\n"),
  ]
  scenarios.run(main, autostart: false, files: files.map(x => (x.0, x.1.bytes)), scene)
}

fn refusal(message: Str) -> CommandResult {
  CommandResult { exit_code: 2, stderr: "yoke: {message}\n" }
}

test "the built-in motifs make a sweater" with scenarios {
  with_tool(() => {
    outcome = run_command(sweater)
    expect outcome.exit_code == 0
    expect outcome.stdout.starts_with("Round yoke: 288 to 96 sts in 56 rounds")
  })
}

test "a knitter's own motifs are used, and she's told which were left out" with scenarios {
  with_tool(() => {
    outcome = run_command("mine.txt {sweater}")
    expect outcome.exit_code == 0
    expect outcome.stdout.contains("Band 1, checks") and not outcome.stdout.contains("spot")
    expect outcome.stderr.starts_with("Left out spot: it has a run of 6 in one color.\n")
  })
}

test "a bad collection is refused" with scenarios {
  with_tool(() => {
    expect run_command("none.txt {sweater}") == refusal("\"none.txt\": no such file or folder")
    expect run_command("empty.txt {sweater}") == refusal("empty.txt has no motifs")
    expect run_command("ragged.txt {sweater}")
      == refusal("ragged.txt, line 3: this row isn't as wide as the motif's first")
  })
}

test "bad counts are refused" with scenarios {
  with_tool(() => {
    for (counts, option) in [
      ("--chest 96 --neck 97 --depth 56 --max-run 5", "--neck can't be more than --chest"),
      ("--chest 2001 --neck 96 --depth 56 --max-run 5", "--chest"),
      ("--chest 288 --neck 96 --depth 0 --max-run 5", "--depth"),
      ("--chest 288 --neck 96 --depth 56", "--max-run"),
    ] {
      outcome = run_command(counts)
      expect outcome.exit_code == 2 and outcome.stderr.contains(option)
    }
  })
}

test "when nothing fits, counts that do are offered" with scenarios {
  with_tool(() => {
    asked = "--chest 46 --neck 40 --depth 6 --max-run 2"
    offered = "--chest 48 --neck 40 --depth 6 --max-run 2"
    stderr = "No stack of bands fits {asked}.\nThese work:\n  {offered}\n"
    expect run_command("wide.txt {asked}") == CommandResult { exit_code: 1, stderr }
    expect run_command("wide.txt {offered}").exit_code == 0
  })
}
