// Giving a motif more room with --space.
import server/scenarios { CommandResult, read_file, run_command, write_file }
import ../main {
  cream_and_navy, cream_navy_and_rust, heading, mistake, pattern_for, sweater, with_tool,
}

test "I can give hearts more room" with scenarios {
  with_tool(() => {
    bands = "--band hearts --band checks --space hearts=2"
    expect pattern_for("--chest 72 --neck 45 --depth 9 --max-run 8 {bands}") == """
      {heading("72 to 45 sts in 9 rounds, in 9 wedges")}
      {cream_navy_and_rust}

      Round 1:   k72

      Band 1, hearts: 9 repeats of 8 = 72 sts
      Round 2:   (k4 MC, k1 CC1, k3 MC) 9 times
      Round 3:   (k3 MC, k3 CC1, k2 MC) 9 times
      Round 4:   (k2 MC, k5 CC1, k1 MC) 9 times
      Round 5:   (k2 MC, k2 CC1, k1 MC, k2 CC1, k1 MC) 9 times

      Round 6:   (k1, k2tog, k1) 18 times; 54 sts remain

      Band 2, checks: 27 repeats of 2 = 54 sts
      Round 7:   (k1 CC2, k1 MC) 27 times
      Round 8:   (k1 MC, k1 CC2) 27 times

      Round 9:   (k2, k2tog, k2) 9 times; 45 sts remain

      """
  })
}

test "every band of a motif is spaced, on every row" with scenarios {
  with_tool(() => {
    bands = "--band crosses --band teeth --band crosses --space crosses=2 --space teeth=1"
    expect pattern_for("--chest 72 --neck 36 --depth 13 --max-run 6 {bands}") == """
      {heading("72 to 36 sts in 13 rounds, in 4 wedges")}
      {cream_navy_and_rust}

      Round 1:   k72

      Band 1, crosses: 12 repeats of 6 = 72 sts
      Round 2:   (k1 CC1, k5 MC) 12 times
      Round 3:   (k2 CC1, k3 MC, k1 CC1) 12 times
      Round 4:   (k1 CC1, k5 MC) 12 times

      Round 5:   (k2, k2tog, k2) 12 times; 60 sts remain

      Band 2, teeth: 12 repeats of 5 = 60 sts
      Round 6:   (k4 CC2, k1 MC) 12 times
      Round 7:   (k3 CC2, k2 MC) 12 times
      Round 8:   (k1 MC, k1 CC2, k3 MC) 12 times

      Round 9:   (k2, k2tog, k1) 12 times; 48 sts remain

      Band 3, crosses: 8 repeats of 6 = 48 sts
      Round 10:  (k1 CC1, k5 MC) 8 times
      Round 11:  (k2 CC1, k3 MC, k1 CC1) 8 times
      Round 12:  (k1 CC1, k5 MC) 8 times

      Round 13:  (k1, k2tog, k1) 12 times; 36 sts remain

      """
  })
}

test "space goes at the left edge, and a name can hold =" with scenarios {
  with_tool(() => {
    write_file("m.txt", "flags\n###.\n##..\n#..#\n\na=b\n#.\n.#\n")
    bands = "--band flags --band a=b --space flags=1 --space a=b=1"
    expect pattern_for("m.txt --chest 66 --neck 42 --depth 8 --max-run 5 {bands}") == """
      {heading("66 to 42 sts in 8 rounds, in 6 wedges")}
      {cream_navy_and_rust}

      Round 1:   (k5, k2tog, k4) 6 times; 60 sts remain

      Band 1, flags: 12 repeats of 5 = 60 sts
      Round 2:   (k1 CC1, k2 MC, k1 CC1, k1 MC) 12 times
      Round 3:   (k2 MC, k2 CC1, k1 MC) 12 times
      Round 4:   (k1 MC, k3 CC1, k1 MC) 12 times

      Round 5:   (k4, k2tog, k4) 6 times; 54 sts remain

      Band 2, a=b: 18 repeats of 3 = 54 sts
      Round 6:   (k1 CC2, k2 MC) 18 times
      Round 7:   (k1 MC, k1 CC2, k1 MC) 18 times

      Round 8:   (k1, k2tog, k3, k2tog, k1) 6 times; 42 sts remain

      """
  })
}

test "a band that the program chose is spaced too" with scenarios {
  with_tool(() => {
    write_file("m.txt", "little crosses\n.#.\n###\n.#.\n")
    space = "--space 'little crosses=2'"
    expect pattern_for("m.txt --chest 66 --neck 42 --depth 5 --max-run 5 {space}") == """
      {heading("66 to 42 sts in 5 rounds, in 6 wedges")}
      {cream_and_navy}

      Round 1:   (k5, k2tog, k4) 6 times; 60 sts remain

      Band 1, little crosses: 12 repeats of 5 = 60 sts
      Round 2:   (k2 MC, k1 CC, k2 MC) 12 times
      Round 3:   (k1 MC, k3 CC, k1 MC) 12 times
      Round 4:   (k2 MC, k1 CC, k2 MC) 12 times

      Round 5:   (k1, k2tog, k1, k2tog, k1, k2tog, k1) 6 times; 42 sts remain

      """
  })
}

test "a space of 0 changes nothing, nor does one for a motif that has no band" with scenarios {
  with_tool(() => {
    job = "--chest 60 --neck 30 --depth 13 --max-run 5 --band hearts --band checks --band teeth"
    expect pattern_for("{job} --without seeds --space hearts=0 --space seeds=1 --space ladder=1")
      == pattern_for(job)
    expect run_command("{sweater} --without seeds --space seeds=12")
      == run_command("{sweater} --without seeds")
  })
}

test "I'm offered counts that work with the same --space" with scenarios {
  with_tool(() => {
    bands = "--band hearts --band checks --band teeth --space hearts=2"
    outcome = run_command("--chest 60 --neck 30 --depth 13 --max-run 8 {bands}")
    offers = outcome.stderr.lines().filter(line => line.starts_with("  "))
    expect outcome.exit_code == 1 and outcome.stdout == ""
    expect offers.has("  --chest 64 --neck 32 --depth 13 --max-run 8")
    for offer in offers { expect run_command("{offer} {bands}").exit_code == 0 }
  })
}

test "a motif is left out if its space makes a run too long" with scenarios {
  with_tool(() => {
    write_file("m.txt", "mine\n{each("#...", "####\n#.#.")}\n")
    counts = "--chest 20 --neck 20 --depth 4"
    stderr = """
      Left out mine: it has a run of 4 in one color.
      No stack of bands fits {counts} --max-run 3.
      These work:
        {counts} --max-run 4

      """
    expect run_command("m.txt {counts} --max-run 3 --space mine=1")
      == CommandResult { exit_code: 1, stderr }
    expect run_command("m.txt {counts} --max-run 4 --space mine=1").exit_code == 0
  })
}

test "a motif is let in if its space parts the run at its join" with scenarios {
  with_tool(() => {
    write_file("m.txt", "pairs\n##.##\n")
    outcome = run_command("m.txt --chest 24 --neck 24 --depth 3 --max-run 2 --space pairs=1")
    expect outcome.stdout.contains("pairs: 4 repeats of 6 = 24 sts")
    expect outcome.exit_code == 0 and not outcome.stderr.contains("Left out")
  })
}

test "a motif that's spaced wider than any yoke just isn't used" with scenarios {
  with_tool(() => {
    write_file("m.txt", "seeds\n#.\n\nwidest\n{"#.".repeat(1000)}\n")
    job = "m.txt --chest 24 --neck 24 --depth 3 --max-run 20"
    expect pattern_for("{job} --space widest=12") == pattern_for(job)
  })
}

test "a mistake in --space is refused" with scenarios {
  with_tool(() => {
    form = "--space takes NAME=N, with N from 0 to 12"
    mistakes: List<(Text, Text)> = [
      ("--space seeds=13", "{form}, not \"seeds=13\""),
      ("--space seeds", "{form}, not \"seeds\""),
      ("--space seeds=1 --space seeds=1", "seeds is in --space twice"),
      ("mine.txt --space seeds=1", "no motif named seeds; the collection has checks, spot"),
    ]
    for (arguments, message) in mistakes {
      expect run_command("--chest 288 --neck 96 --depth 56 --max-run 20 {arguments}")
        == mistake(message)
      expect read_file("yoke.svg") is none and read_file("chart.svg") is none
    }
  })
}
