// These tests run the real main on a simulated machine. So do those in command/, which has a file
// for each subject, and uses the helpers here.
import server/scenarios { CommandResult, read_file, run_command, write_file }

pub const sweater = "--chest 288 --neck 96 --depth 56 --max-run 5"

pub fn with_tool(scene: fn()) {
  three = "checks\n#.\n.#\n\nteeth\n..#.\n.###\n####\n\nseeds\n#.\n"
  files: List<(Text, Text)> = [
    ("mine.txt", "checks\n#.\n.#\n\nspot\n...#...\n"),
    ("wide.txt", "wide\n#.#.#.#.#.#.\n.#.#.#.#.#.#\n"),
    ("three.txt", three),
    ("four.txt", "{three}\nlittle crosses\n..#.\n.###\n..#.\n"),
    ("rope.txt", "rope\n#.#.##.#..#.\n"),
    ("ragged.txt", "checks\n#.\n.#.\n"),
    ("empty.txt", "// nothing yet\n"),
  ]
  scenarios.run(main, autostart: false, files: files.map(x => (x.0, x.1.bytes)), scene)
}

// How a run ends when an option or the collection is wrong.
pub fn mistake(message: Str) -> CommandResult {
  CommandResult { exit_code: 2, stderr: "yoke: {message}\n" }
}

pub fn pattern_for(arguments: Str) -> Text {
  outcome = run_command(arguments)
  expect outcome.exit_code == 0
  outcome.stdout
}

// The two lines that every pattern begins with.
pub fn heading(summary: Str) -> Text {
  """
    Round yoke: {summary}
    Knit from the chest up. Rounds begin at the center back. Plain rounds are in MC.
    """
}

// The lines that list the default yarns, for one band and for several.
pub const cream_and_navy = "MC: cream (#f4ecdc)\nCC: navy (#1f3a5f)"
pub const cream_navy_and_rust = "MC: cream (#f4ecdc)\nCC1: navy (#1f3a5f)\nCC2: rust (#b0452b)"

test "the built-in motifs make a sweater" with scenarios {
  with_tool(() => {
    outcome = run_command(sweater)
    expect outcome.exit_code == 0
    expect outcome.stdout.starts_with("Round yoke: 288 to 96 sts in 56 rounds")
  })
}

test "a knitter's own motifs are used, and she's told which were left out" with scenarios {
  with_tool(() => {
    outcome = run_command("mine.txt {sweater}")
    expect outcome.exit_code == 0
    expect outcome.stdout.contains("Band 1, checks") and not outcome.stdout.contains("spot")
    expect outcome.stderr.starts_with("Left out spot: it has a run of 6 in one color.\n")
  })
}

test "a bad collection is refused" with scenarios {
  with_tool(() => {
    expect run_command("none.txt {sweater}") == mistake("\"none.txt\": no such file or folder")
    expect run_command("empty.txt {sweater}") == mistake("empty.txt has no motifs")
    expect run_command("ragged.txt {sweater}")
      == mistake("ragged.txt, line 3: this row isn't as wide as the motif's first")
  })
}

test "bad options are refused" with scenarios {
  with_tool(() => {
    mistakes: List<(Text, Text)> = [
      ("--chest 96 --neck 97 --depth 56 --max-run 5", "--neck can't be more than --chest"),
      ("--chest 2001 --neck 96 --depth 56 --max-run 5", "--chest"),
      ("--chest 288 --neck 96 --depth 0 --max-run 5", "--depth"),
      ("--chest 288 --neck 96 --depth 56", "--max-run"),
      ("{sweater} --main fluffy", "--main"),
      ("{sweater} --contrast transparent", "--contrast"),
    ]
    for (arguments, option) in mistakes {
      outcome = run_command(arguments)
      expect outcome.exit_code == 2 and outcome.stderr.contains(option)
    }
  })
}

test "I can name every band" with scenarios {
  with_tool(() => {
    bands = "--band hearts --band checks --band teeth"
    expect pattern_for("--chest 60 --neck 30 --depth 13 --max-run 5 {bands}") == """
      {heading("60 to 30 sts in 13 rounds, in 5 wedges")}
      {cream_navy_and_rust}

      Round 1:   k60

      Band 1, hearts: 10 repeats of 6 = 60 sts
      Round 2:   (k3 MC, k1 CC1, k2 MC) 10 times
      Round 3:   (k2 MC, k3 CC1, k1 MC) 10 times
      Round 4:   (k1 MC, k5 CC1) 10 times
      Round 5:   (k1 MC, k2 CC1, k1 MC, k2 CC1) 10 times

      Round 6:   (k2, k2tog, k2) 10 times; 50 sts remain

      Band 2, checks: 25 repeats of 2 = 50 sts
      Round 7:   (k1 CC2, k1 MC) 25 times
      Round 8:   (k1 MC, k1 CC2) 25 times

      Round 9:   (k2, k2tog, k1) 10 times; 40 sts remain

      Band 3, teeth: 10 repeats of 4 = 40 sts
      Round 10:  k40 CC1
      Round 11:  (k1 MC, k3 CC1) 10 times
      Round 12:  (k2 MC, k1 CC1, k1 MC) 10 times

      Round 13:  (k1, k2tog, k1) 10 times; 30 sts remain

      """
  })
}

test "I can name a motif twice, and ... can be no bands" with scenarios {
  with_tool(() => {
    bands = "--band hearts --band ... --band seeds --band hearts"
    yarns = "--contrast red --contrast gold --contrast teal"
    expect pattern_for("--chest 80 --neck 56 --depth 13 --max-run 5 {bands} {yarns}") == """
      {heading("80 to 56 sts in 13 rounds, in 4 wedges")}
      MC: cream (#f4ecdc)
      CC1: red
      CC2: gold
      CC3: teal

      Round 1:   (k4, k2tog, k4) 8 times; 72 sts remain

      Band 1, hearts: 12 repeats of 6 = 72 sts
      Round 2:   (k3 MC, k1 CC1, k2 MC) 12 times
      Round 3:   (k2 MC, k3 CC1, k1 MC) 12 times
      Round 4:   (k1 MC, k5 CC1) 12 times
      Round 5:   (k1 MC, k2 CC1, k1 MC, k2 CC1) 12 times

      Round 6:   k72

      Band 2, seeds: 36 repeats of 2 = 72 sts
      Round 7:   (k1 MC, k1 CC2) 36 times

      Round 8:   k72

      Band 3, hearts: 12 repeats of 6 = 72 sts
      Round 9:   (k3 MC, k1 CC3, k2 MC) 12 times
      Round 10:  (k2 MC, k3 CC3, k1 MC) 12 times
      Round 11:  (k1 MC, k5 CC3) 12 times
      Round 12:  (k1 MC, k2 CC3, k1 MC, k2 CC3) 12 times

      Round 13:  (k1, k2tog, k3, k2tog, k1) 8 times; 56 sts remain

      """
  })
}

test "a dot is one band, of a motif that I didn't rule out" with scenarios {
  with_tool(() => {
    bands = "--band teeth --band . --band 'little crosses' --without seeds"
    expect pattern_for("four.txt --chest 54 --neck 36 --depth 12 --max-run 3 {bands}") == """
      {heading("54 to 36 sts in 12 rounds, in 6 wedges")}
      {cream_navy_and_rust}

      Round 1:   (k4, k2tog, k3) 6 times; 48 sts remain

      Band 1, teeth: 12 repeats of 4 = 48 sts
      Round 2:   k48 CC1
      Round 3:   (k1 MC, k3 CC1) 12 times
      Round 4:   (k2 MC, k1 CC1, k1 MC) 12 times

      Round 5:   k48

      Band 2, checks: 24 repeats of 2 = 48 sts
      Round 6:   (k1 CC2, k1 MC) 24 times
      Round 7:   (k1 MC, k1 CC2) 24 times

      Round 8:   k48

      Band 3, little crosses: 12 repeats of 4 = 48 sts
      Round 9:   (k2 MC, k1 CC1, k1 MC) 12 times
      Round 10:  (k1 MC, k3 CC1) 12 times
      Round 11:  (k2 MC, k1 CC1, k1 MC) 12 times

      Round 12:  (k1, k2tog, k1) 12 times; 36 sts remain

      """
  })
}

test "... can come first, last and twice in a row" with scenarios {
  with_tool(() => {
    bands = "--band ... --band 'little crosses' --band ... --band ... --band teeth --band ..."
    expect pattern_for("four.txt --chest 64 --neck 32 --depth 9 --max-run 3 {bands}") == """
      {heading("64 to 32 sts in 9 rounds, in 4 wedges")}
      {cream_navy_and_rust}

      Round 1:   k64

      Band 1, little crosses: 16 repeats of 4 = 64 sts
      Round 2:   (k2 MC, k1 CC1, k1 MC) 16 times
      Round 3:   (k1 MC, k3 CC1) 16 times
      Round 4:   (k2 MC, k1 CC1, k1 MC) 16 times

      Round 5:   (k1, k2tog, k1) 16 times; 48 sts remain

      Band 2, teeth: 12 repeats of 4 = 48 sts
      Round 6:   k48 CC2
      Round 7:   (k1 MC, k3 CC2) 12 times
      Round 8:   (k2 MC, k1 CC2, k1 MC) 12 times

      Round 9:   (k1, k2tog) 16 times; 32 sts remain

      """
  })
}

test "... alone gives the same pattern and drawings as no list" with scenarios {
  with_tool(() => {
    expect pattern_for("{sweater} --band ... --out listed") == pattern_for(sweater)
    for name in ["yoke.svg", "chart.svg"] { expect read_file("listed/{name}") == read_file(name) }
  })
}

test "I'm told once of a motif that's left out, if it might have been used" with scenarios {
  with_tool(() => {
    runs: List<(Text, Int)> = [
      ("--band .", 1),
      ("--band checks --band ...", 1),
      ("--band spot --band spot", 1),
      ("--band spot --band ...", 1),
      ("--band checks", 0),
      ("--without spot", 0),
      ("--band . --without spot", 0),
    ]
    for (bands, lines) in runs {
      outcome = run_command("mine.txt --chest 28 --neck 28 --depth 5 --max-run 3 {bands}")
      expect outcome.stderr.count("Left out") == lines
    }
  })
}

test "a mistake in my bands is refused" with scenarios {
  with_tool(() => {
    names = "the collection has checks, teeth, seeds, little crosses"
    mistakes: List<(Text, Text)> = [
      ("four.txt --band teeth --band pines", "no motif named pines; {names}"),
      ("four.txt --without Teeth", "no motif named Teeth; {names}"),
      ("--band teeth --without teeth", "teeth is in both --band and --without"),
      ("mine.txt --without spot --without checks", "no motifs left: every one is in --without"),
    ]
    for (arguments, message) in mistakes {
      expect run_command("--chest 54 --neck 36 --depth 12 --max-run 3 {arguments}")
        == mistake(message)
      expect read_file("yoke.svg") is none and read_file("chart.svg") is none
    }
  })
}

test "I can give hearts more room" with scenarios {
  with_tool(() => {
    bands = "--band hearts --band checks --space hearts=2"
    expect pattern_for("--chest 72 --neck 45 --depth 9 --max-run 8 {bands}") == """
      {heading("72 to 45 sts in 9 rounds, in 9 wedges")}
      {cream_navy_and_rust}

      Round 1:   k72

      Band 1, hearts: 9 repeats of 8 = 72 sts
      Round 2:   (k4 MC, k1 CC1, k3 MC) 9 times
      Round 3:   (k3 MC, k3 CC1, k2 MC) 9 times
      Round 4:   (k2 MC, k5 CC1, k1 MC) 9 times
      Round 5:   (k2 MC, k2 CC1, k1 MC, k2 CC1, k1 MC) 9 times

      Round 6:   (k1, k2tog, k1) 18 times; 54 sts remain

      Band 2, checks: 27 repeats of 2 = 54 sts
      Round 7:   (k1 CC2, k1 MC) 27 times
      Round 8:   (k1 MC, k1 CC2) 27 times

      Round 9:   (k2, k2tog, k2) 9 times; 45 sts remain

      """
  })
}

test "every band of a motif is spaced, on every row" with scenarios {
  with_tool(() => {
    bands = "--band crosses --band teeth --band crosses --space crosses=2 --space teeth=1"
    expect pattern_for("--chest 72 --neck 36 --depth 13 --max-run 6 {bands}") == """
      {heading("72 to 36 sts in 13 rounds, in 4 wedges")}
      {cream_navy_and_rust}

      Round 1:   k72

      Band 1, crosses: 12 repeats of 6 = 72 sts
      Round 2:   (k1 CC1, k5 MC) 12 times
      Round 3:   (k2 CC1, k3 MC, k1 CC1) 12 times
      Round 4:   (k1 CC1, k5 MC) 12 times

      Round 5:   (k2, k2tog, k2) 12 times; 60 sts remain

      Band 2, teeth: 12 repeats of 5 = 60 sts
      Round 6:   (k4 CC2, k1 MC) 12 times
      Round 7:   (k3 CC2, k2 MC) 12 times
      Round 8:   (k1 MC, k1 CC2, k3 MC) 12 times

      Round 9:   (k2, k2tog, k1) 12 times; 48 sts remain

      Band 3, crosses: 8 repeats of 6 = 48 sts
      Round 10:  (k1 CC1, k5 MC) 8 times
      Round 11:  (k2 CC1, k3 MC, k1 CC1) 8 times
      Round 12:  (k1 CC1, k5 MC) 8 times

      Round 13:  (k1, k2tog, k1) 12 times; 36 sts remain

      """
  })
}

test "space goes at the left edge, and a name can hold =" with scenarios {
  with_tool(() => {
    write_file("m.txt", "flags\n###.\n##..\n#..#\n\na=b\n#.\n.#\n")
    bands = "--band flags --band a=b --space flags=1 --space a=b=1"
    expect pattern_for("m.txt --chest 66 --neck 42 --depth 8 --max-run 5 {bands}") == """
      {heading("66 to 42 sts in 8 rounds, in 6 wedges")}
      {cream_navy_and_rust}

      Round 1:   (k5, k2tog, k4) 6 times; 60 sts remain

      Band 1, flags: 12 repeats of 5 = 60 sts
      Round 2:   (k1 CC1, k2 MC, k1 CC1, k1 MC) 12 times
      Round 3:   (k2 MC, k2 CC1, k1 MC) 12 times
      Round 4:   (k1 MC, k3 CC1, k1 MC) 12 times

      Round 5:   (k4, k2tog, k4) 6 times; 54 sts remain

      Band 2, a=b: 18 repeats of 3 = 54 sts
      Round 6:   (k1 CC2, k2 MC) 18 times
      Round 7:   (k1 MC, k1 CC2, k1 MC) 18 times

      Round 8:   (k1, k2tog, k3, k2tog, k1) 6 times; 42 sts remain

      """
  })
}

test "a band that the program chose is spaced too" with scenarios {
  with_tool(() => {
    write_file("m.txt", "little crosses\n.#.\n###\n.#.\n")
    space = "--space 'little crosses=2'"
    expect pattern_for("m.txt --chest 66 --neck 42 --depth 5 --max-run 5 {space}") == """
      {heading("66 to 42 sts in 5 rounds, in 6 wedges")}
      {cream_and_navy}

      Round 1:   (k5, k2tog, k4) 6 times; 60 sts remain

      Band 1, little crosses: 12 repeats of 5 = 60 sts
      Round 2:   (k2 MC, k1 CC, k2 MC) 12 times
      Round 3:   (k1 MC, k3 CC, k1 MC) 12 times
      Round 4:   (k2 MC, k1 CC, k2 MC) 12 times

      Round 5:   (k1, k2tog, k1, k2tog, k1, k2tog, k1) 6 times; 42 sts remain

      """
  })
}

test "a space of 0 changes nothing, nor does one for a motif that has no band" with scenarios {
  with_tool(() => {
    job = "--chest 60 --neck 30 --depth 13 --max-run 5 --band hearts --band checks --band teeth"
    expect pattern_for("{job} --without seeds --space hearts=0 --space seeds=1 --space ladder=1")
      == pattern_for(job)
    expect run_command("{sweater} --without seeds --space seeds=12")
      == run_command("{sweater} --without seeds")
  })
}

test "I'm offered counts that work with the same --space" with scenarios {
  with_tool(() => {
    bands = "--band hearts --band checks --band teeth --space hearts=2"
    outcome = run_command("--chest 60 --neck 30 --depth 13 --max-run 8 {bands}")
    offers = outcome.stderr.lines().filter(line => line.starts_with("  "))
    expect outcome.exit_code == 1 and outcome.stdout == ""
    expect offers.has("  --chest 64 --neck 32 --depth 13 --max-run 8")
    for offer in offers { expect run_command("{offer} {bands}").exit_code == 0 }
  })
}

test "a motif is left out if its space makes a run too long" with scenarios {
  with_tool(() => {
    write_file("m.txt", "mine\n{each("#...", "####\n#.#.")}\n")
    counts = "--chest 20 --neck 20 --depth 4"
    stderr = """
      Left out mine: it has a run of 4 in one color.
      No stack of bands fits {counts} --max-run 3.
      These work:
        {counts} --max-run 4

      """
    expect run_command("m.txt {counts} --max-run 3 --space mine=1")
      == CommandResult { exit_code: 1, stderr }
    expect run_command("m.txt {counts} --max-run 4 --space mine=1").exit_code == 0
  })
}

test "a motif is let in if its space parts the run at its join" with scenarios {
  with_tool(() => {
    write_file("m.txt", "pairs\n##.##\n")
    outcome = run_command("m.txt --chest 24 --neck 24 --depth 3 --max-run 2 --space pairs=1")
    expect outcome.stdout.contains("pairs: 4 repeats of 6 = 24 sts")
    expect outcome.exit_code == 0 and not outcome.stderr.contains("Left out")
  })
}

test "a motif that's spaced wider than any yoke just isn't used" with scenarios {
  with_tool(() => {
    write_file("m.txt", "seeds\n#.\n\nwidest\n{"#.".repeat(1000)}\n")
    job = "m.txt --chest 24 --neck 24 --depth 3 --max-run 20"
    expect pattern_for("{job} --space widest=12") == pattern_for(job)
  })
}

test "a mistake in --space is refused" with scenarios {
  with_tool(() => {
    form = "--space takes NAME=N, with N from 0 to 12"
    mistakes: List<(Text, Text)> = [
      ("--space seeds=13", "{form}, not \"seeds=13\""),
      ("--space seeds", "{form}, not \"seeds\""),
      ("--space seeds=1 --space seeds=1", "seeds is in --space twice"),
      ("mine.txt --space seeds=1", "no motif named seeds; the collection has checks, spot"),
    ]
    for (arguments, message) in mistakes {
      expect run_command("--chest 288 --neck 96 --depth 56 --max-run 20 {arguments}")
        == mistake(message)
      expect read_file("yoke.svg") is none and read_file("chart.svg") is none
    }
  })
}
