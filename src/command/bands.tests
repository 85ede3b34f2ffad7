// Choosing bands with --band and --without. Lists that don't fit are in refusals.tests.
import server/scenarios { read_file, run_command }
import ../main { cream_navy_and_rust, heading, mistake, pattern_for, sweater, with_tool }

test "I can name every band" with scenarios {
  with_tool(() => {
    bands = "--band hearts --band checks --band teeth"
    expect pattern_for("--chest 60 --neck 30 --depth 13 --max-run 5 {bands}") == """
      {heading("60 to 30 sts in 13 rounds, in 5 wedges")}
      {cream_navy_and_rust}

      Round 1:   k60

      Band 1, hearts: 10 repeats of 6 = 60 sts
      Round 2:   (k3 MC, k1 CC1, k2 MC) 10 times
      Round 3:   (k2 MC, k3 CC1, k1 MC) 10 times
      Round 4:   (k1 MC, k5 CC1) 10 times
      Round 5:   (k1 MC, k2 CC1, k1 MC, k2 CC1) 10 times

      Round 6:   (k2, k2tog, k2) 10 times; 50 sts remain

      Band 2, checks: 25 repeats of 2 = 50 sts
      Round 7:   (k1 CC2, k1 MC) 25 times
      Round 8:   (k1 MC, k1 CC2) 25 times

      Round 9:   (k2, k2tog, k1) 10 times; 40 sts remain

      Band 3, teeth: 10 repeats of 4 = 40 sts
      Round 10:  k40 CC1
      Round 11:  (k1 MC, k3 CC1) 10 times
      Round 12:  (k2 MC, k1 CC1, k1 MC) 10 times

      Round 13:  (k1, k2tog, k1) 10 times; 30 sts remain

      """
  })
}

test "I can name a motif twice, and ... can be no bands" with scenarios {
  with_tool(() => {
    bands = "--band hearts --band ... --band seeds --band hearts"
    yarns = "--contrast red --contrast gold --contrast teal"
    expect pattern_for("--chest 80 --neck 56 --depth 13 --max-run 5 {bands} {yarns}") == """
      {heading("80 to 56 sts in 13 rounds, in 4 wedges")}
      MC: cream (#f4ecdc)
      CC1: red
      CC2: gold
      CC3: teal

      Round 1:   (k4, k2tog, k4) 8 times; 72 sts remain

      Band 1, hearts: 12 repeats of 6 = 72 sts
      Round 2:   (k3 MC, k1 CC1, k2 MC) 12 times
      Round 3:   (k2 MC, k3 CC1, k1 MC) 12 times
      Round 4:   (k1 MC, k5 CC1) 12 times
      Round 5:   (k1 MC, k2 CC1, k1 MC, k2 CC1) 12 times

      Round 6:   k72

      Band 2, seeds: 36 repeats of 2 = 72 sts
      Round 7:   (k1 MC, k1 CC2) 36 times

      Round 8:   k72

      Band 3, hearts: 12 repeats of 6 = 72 sts
      Round 9:   (k3 MC, k1 CC3, k2 MC) 12 times
      Round 10:  (k2 MC, k3 CC3, k1 MC) 12 times
      Round 11:  (k1 MC, k5 CC3) 12 times
      Round 12:  (k1 MC, k2 CC3, k1 MC, k2 CC3) 12 times

      Round 13:  (k1, k2tog, k3, k2tog, k1) 8 times; 56 sts remain

      """
  })
}

test "a dot is one band, of a motif that I didn't rule out" with scenarios {
  with_tool(() => {
    bands = "--band teeth --band . --band 'little crosses' --without seeds"
    expect pattern_for("four.txt --chest 54 --neck 36 --depth 12 --max-run 3 {bands}") == """
      {heading("54 to 36 sts in 12 rounds, in 6 wedges")}
      {cream_navy_and_rust}

      Round 1:   (k4, k2tog, k3) 6 times; 48 sts remain

      Band 1, teeth: 12 repeats of 4 = 48 sts
      Round 2:   k48 CC1
      Round 3:   (k1 MC, k3 CC1) 12 times
      Round 4:   (k2 MC, k1 CC1, k1 MC) 12 times

      Round 5:   k48

      Band 2, checks: 24 repeats of 2 = 48 sts
      Round 6:   (k1 CC2, k1 MC) 24 times
      Round 7:   (k1 MC, k1 CC2) 24 times

      Round 8:   k48

      Band 3, little crosses: 12 repeats of 4 = 48 sts
      Round 9:   (k2 MC, k1 CC1, k1 MC) 12 times
      Round 10:  (k1 MC, k3 CC1) 12 times
      Round 11:  (k2 MC, k1 CC1, k1 MC) 12 times

      Round 12:  (k1, k2tog, k1) 12 times; 36 sts remain

      """
  })
}

test "... can come first, last and twice in a row" with scenarios {
  with_tool(() => {
    bands = "--band ... --band 'little crosses' --band ... --band ... --band teeth --band ..."
    expect pattern_for("four.txt --chest 64 --neck 32 --depth 9 --max-run 3 {bands}") == """
      {heading("64 to 32 sts in 9 rounds, in 4 wedges")}
      {cream_navy_and_rust}

      Round 1:   k64

      Band 1, little crosses: 16 repeats of 4 = 64 sts
      Round 2:   (k2 MC, k1 CC1, k1 MC) 16 times
      Round 3:   (k1 MC, k3 CC1) 16 times
      Round 4:   (k2 MC, k1 CC1, k1 MC) 16 times

      Round 5:   (k1, k2tog, k1) 16 times; 48 sts remain

      Band 2, teeth: 12 repeats of 4 = 48 sts
      Round 6:   k48 CC2
      Round 7:   (k1 MC, k3 CC2) 12 times
      Round 8:   (k2 MC, k1 CC2, k1 MC) 12 times

      Round 9:   (k1, k2tog) 16 times; 32 sts remain

      """
  })
}

test "... alone gives the same pattern and drawings as no list" with scenarios {
  with_tool(() => {
    expect pattern_for("{sweater} --band ... --out listed") == pattern_for(sweater)
    for name in ["yoke.svg", "chart.svg"] { expect read_file("listed/{name}") == read_file(name) }
  })
}

test "I'm told once of a motif that's left out, if it might have been used" with scenarios {
  with_tool(() => {
    runs: List<(Text, Int)> = [
      ("--band .", 1),
      ("--band checks --band ...", 1),
      ("--band spot --band spot", 1),
      ("--band spot --band ...", 1),
      ("--band checks", 0),
      ("--without spot", 0),
      ("--band . --without spot", 0),
    ]
    for (bands, lines) in runs {
      outcome = run_command("mine.txt --chest 28 --neck 28 --depth 5 --max-run 3 {bands}")
      expect outcome.stderr.count("Left out") == lines
    }
  })
}

test "a mistake in my bands is refused" with scenarios {
  with_tool(() => {
    names = "the collection has checks, teeth, seeds, little crosses"
    mistakes: List<(Text, Text)> = [
      ("four.txt --band teeth --band pines", "no motif named pines; {names}"),
      ("four.txt --without Teeth", "no motif named Teeth; {names}"),
      ("--band teeth --without teeth", "teeth is in both --band and --without"),
      ("mine.txt --without spot --without checks", "no motifs left: every one is in --without"),
    ]
    for (arguments, message) in mistakes {
      expect run_command("--chest 54 --neck 36 --depth 12 --max-run 3 {arguments}")
        == mistake(message)
      expect read_file("yoke.svg") is none and read_file("chart.svg") is none
    }
  })
}
