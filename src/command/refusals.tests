// What the knitter is told when no stack fits.
import server/scenarios { CommandResult, read_file, run_command, write_file }
import ../main { sweater, with_tool }

test "when nothing fits, counts that do are offered" with scenarios {
  with_tool(() => {
    asked = "--chest 46 --neck 40 --depth 6 --max-run 2"
    offered = "--chest 48 --neck 40 --depth 6 --max-run 2"
    stderr = "No stack of bands fits {asked}.\nThese work:\n  {offered}\n"
    expect run_command("wide.txt {asked}") == CommandResult { exit_code: 1, stderr }
    expect read_file("yoke.svg") is none
    expect run_command("wide.txt {offered}").exit_code == 0
  })
}

test "counts are offered even if the run has to be longer too" with scenarios {
  with_tool(() => {
    write_file("blocks.txt", "blocks\n###...###...\n...###...###\n")
    outcome = run_command("blocks.txt --chest 46 --neck 40 --depth 6 --max-run 2")
    offered = "--chest 48 --neck 40 --depth 6 --max-run 3"
    expect run_command("blocks.txt {offered}").exit_code == 0
    expect outcome.exit_code == 1 and outcome.stdout == ""
    expect outcome.stderr.ends_with("These work:\n  {offered}\n")
  })
}

test "counts that are far off are offered if no nearer ones work" with scenarios {
  with_tool(() => {
    write_file("m.txt", "wide\n{"#.".repeat(25)}\n")
    asked = "--chest 160 --neck 160 --depth 5 --max-run 5"
    offered = "--chest 208 --neck 160 --depth 5 --max-run 5"
    stderr = "No stack of bands fits {asked}.\nThese work:\n  {offered}\n"
    expect run_command("m.txt {asked}") == CommandResult { exit_code: 1, stderr }
  })
}

test "--without alone can leave no stack of my bands" with scenarios {
  with_tool(() => {
    asked = "--chest 24 --neck 24 --depth 3 --max-run 3"
    offered = "--chest 24 --neck 24 --depth 4 --max-run 3"
    stderr = "No stack of your bands fits {asked}.\nThese work:\n  {offered}\n"
    expect run_command("three.txt {asked} --without seeds")
      == CommandResult { exit_code: 1, stderr }
  })
}

test "a motif with an overlong run is left out even if I name it" with scenarios {
  set_time_limit(120s)
  with_tool(() => {
    outcome = run_command("{sweater} --band ... --band key --band ...")
    expect outcome.exit_code == 1 and outcome.stdout == ""
    expect outcome.stderr == """
      Left out key: it has a run of 6 in one color.
      No stack of your bands fits {sweater}.
      These work:
        --chest 288 --neck 96 --depth 56 --max-run 6

      """
  })
}

test "I'm told that every motif was left out only if that's so" with scenarios {
  set_time_limit(120s)
  with_tool(() => {
    job = "--chest 172 --neck 46 --depth 31 --max-run 3"
    stderr = """
      Left out pines: it has a run of 5 in one color.
      No stack of your bands fits {job}.
      Every motif that your bands could use was left out.

      """
    expect run_command("{job} --band pines") == CommandResult { exit_code: 1, stderr }

    tiny = "--chest 1 --neck 1 --depth 1 --max-run 1"
    expect run_command("mine.txt {tiny} --without checks").stderr
      .ends_with("\nEvery motif that your bands could use was left out.\n")
    write_file("m.txt", "spot\n...#...\n")
    expect run_command("m.txt {tiny}").stderr.ends_with("\nEvery motif was left out.\n")
  })
}

test "a refusal speaks of my bands if I gave a list, even ... alone" with scenarios {
  with_tool(() => {
    write_file("m.txt", "spot\n...#...\n")
    job = "--chest 8 --neck 8 --depth 3 --max-run 3"
    (list, bands, motifs) = each(
      ("", "bands", "Every motif"),
      ("--band ...", "your bands", "Every motif that your bands could use"),
    )
    stderr = """
      Left out spot: it has a run of 6 in one color.
      No stack of {bands} fits {job}.
      {motifs} was left out.

      """
    expect run_command("m.txt {job} {list}") == CommandResult { exit_code: 1, stderr }
  })
}

test "bands that are too tall are offered more rounds" with scenarios {
  set_time_limit(120s)
  with_tool(() => {
    bands = "--band stars --band roses --band snowflakes --band pines --band hearts"
    outcome = run_command("--chest 288 --neck 96 --depth 44 --max-run 5 {bands}")
    offered = "--chest 288 --neck 96 --depth 50 --max-run 5"
    expect outcome.exit_code == 1 and outcome.stdout == ""
    expect outcome.stderr.ends_with("\n  {offered}\nYour bands need at least 50 rounds.\n")
    expect read_file("yoke.svg") is none
    expect run_command("{offered} {bands}").exit_code == 0
  })
}

test "I'm told how many rounds my bands need, even with no offer" with scenarios {
  set_time_limit(120s)
  with_tool(() => {
    job = "--chest 176 --neck 72 --depth 34 --max-run 5"
    bands = "--band 'noughts and crosses' --band checks --band snowflakes --band seeds"
      + " --band lozenges --band waves --band peaks --band buds"
    stderr = """
      No stack of your bands fits {job}.
      Nor do any counts within 12 stitches and rounds of those, in all.
      Narrower or shorter motifs fit more easily.
      Your bands need at least 46 rounds.

      """
    expect run_command("{job} {bands}") == CommandResult { exit_code: 1, stderr }
  })
}

test "a dot needs the rounds of the shortest motif that I didn't rule out" with scenarios {
  with_tool(() => {
    bands = "--band pines --band ... --band . --band . --band hearts --without seeds"
    outcome = run_command("--chest 96 --neck 72 --depth 20 --max-run 5 {bands}")
    expect outcome.exit_code == 1 and outcome.stdout == ""
    expect outcome.stderr.contains("These work:")
    expect outcome.stderr.ends_with("\nYour bands need at least 22 rounds.\n")

    // The spot is left out for its run, but it's still the shortest.
    expect run_command("mine.txt --chest 24 --neck 24 --depth 2 --max-run 3 --band .").stderr
      .ends_with("\nYour bands need at least 3 rounds.\n")
  })
}

test "I'm told when my counts would fit with more bands, and only then" with scenarios {
  set_time_limit(120s)
  with_tool(() => {
    hint = "\nYour counts would fit with more bands: put --band ... around and between yours.\n"
    tube = "--chest 24 --neck 24 --depth 14 --max-run 3"
    runs: List<(Text, Bool)> = [
      ("{sweater} --band pines --band hearts", true),
      ("three.txt {tube} --band .", true),
      ("three.txt {tube} --band teeth --band teeth --band teeth --band teeth", false),
      ("mine.txt {tube} --band spot", false),
      ("tall.txt --chest 24 --neck 24 --depth 17 --max-run 3 --band tall", true),
      ("tall.txt --chest 24 --neck 24 --depth 17 --max-run 3 --band tall --without seeds", false),
    ]
    write_file("tall.txt", "seeds\n#.\n\ntall\n{"#.\n".repeat(8)}")
    for (arguments, would_fit) in runs {
      outcome = run_command(arguments)
      expect outcome.exit_code == 1 and outcome.stdout == ""
      expect outcome.stderr.ends_with(hint) == would_fit
    }
  })
}
