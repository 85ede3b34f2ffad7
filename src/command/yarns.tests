// The colors that the knitter gives, and how the pattern names them.
import server/scenarios { read_file, run_command }
import ../main { heading, mistake, pattern_for, sweater, with_tool }

test "the pattern names the default yarns, and each band's" with scenarios {
  with_tool(() => {
    expect pattern_for("three.txt --chest 64 --neck 32 --depth 19 --max-run 3") == """
      {heading("64 to 32 sts in 19 rounds, in 8 wedges")}
      MC: cream (#f4ecdc)
      CC1: navy (#1f3a5f)
      CC2: rust (#b0452b)

      Round 1:   k64
      Round 2:   k64
      Round 3:   k64

      Band 1, teeth: 16 repeats of 4 = 64 sts
      Round 4:   k64 CC1
      Round 5:   (k1 MC, k3 CC1) 16 times
      Round 6:   (k2 MC, k1 CC1, k1 MC) 16 times

      Round 7:   (k3, k2tog, k3) 8 times; 56 sts remain
      Round 8:   (k3, k2tog, k2) 8 times; 48 sts remain
      Round 9:   k48

      Band 2, seeds: 24 repeats of 2 = 48 sts
      Round 10:  (k1 MC, k1 CC2) 24 times

      Round 11:  k48
      Round 12:  k48
      Round 13:  k48

      Band 3, checks: 24 repeats of 2 = 48 sts
      Round 14:  (k1 CC1, k1 MC) 24 times
      Round 15:  (k1 MC, k1 CC1) 24 times

      Round 16:  (k2, k2tog, k2) 8 times; 40 sts remain
      Round 17:  (k2, k2tog, k1) 8 times; 32 sts remain
      Round 18:  k32
      Round 19:  k32

      """
  })
}

test "two spellings of a color are one yarn" with scenarios {
  with_tool(() => {
    yarns = "--main ivory --contrast navy --contrast #000080"
    expect pattern_for("three.txt --chest 64 --neck 32 --depth 13 --max-run 3 {yarns}") == """
      {heading("64 to 32 sts in 13 rounds, in 8 wedges")}
      MC: ivory
      CC: navy

      Round 1:   k64
      Round 2:   k64

      Band 1, teeth: 16 repeats of 4 = 64 sts
      Round 3:   k64 CC
      Round 4:   (k1 MC, k3 CC) 16 times
      Round 5:   (k2 MC, k1 CC, k1 MC) 16 times

      Round 6:   (k3, k2tog, k3) 8 times; 56 sts remain
      Round 7:   (k3, k2tog, k2) 8 times; 48 sts remain
      Round 8:   k48

      Band 2, checks: 24 repeats of 2 = 48 sts
      Round 9:   (k1 CC, k1 MC) 24 times
      Round 10:  (k1 MC, k1 CC) 24 times

      Round 11:  (k2, k2tog, k2) 8 times; 40 sts remain
      Round 12:  (k2, k2tog, k1) 8 times; 32 sts remain
      Round 13:  k32

      """
  })
}

test "a repeated contrast takes its turn, and one that no band reaches has no name" with scenarios {
  with_tool(() => {
    yarns = "--main ivory --contrast gold --contrast #ffd700 --contrast #B0452B --contrast teal"
    expect pattern_for("three.txt --chest 64 --neck 32 --depth 19 --max-run 3 {yarns}") == """
      {heading("64 to 32 sts in 19 rounds, in 8 wedges")}
      MC: ivory
      CC1: gold
      CC2: #B0452B

      Round 1:   k64
      Round 2:   k64
      Round 3:   k64

      Band 1, teeth: 16 repeats of 4 = 64 sts
      Round 4:   k64 CC1
      Round 5:   (k1 MC, k3 CC1) 16 times
      Round 6:   (k2 MC, k1 CC1, k1 MC) 16 times

      Round 7:   (k3, k2tog, k3) 8 times; 56 sts remain
      Round 8:   (k3, k2tog, k2) 8 times; 48 sts remain
      Round 9:   k48

      Band 2, seeds: 24 repeats of 2 = 48 sts
      Round 10:  (k1 MC, k1 CC1) 24 times

      Round 11:  k48
      Round 12:  k48
      Round 13:  k48

      Band 3, checks: 24 repeats of 2 = 48 sts
      Round 14:  (k1 CC2, k1 MC) 24 times
      Round 15:  (k1 MC, k1 CC2) 24 times

      Round 16:  (k2, k2tog, k2) 8 times; 40 sts remain
      Round 17:  (k2, k2tog, k1) 8 times; 32 sts remain
      Round 18:  k32
      Round 19:  k32

      """
  })
}

test "rounds with numbered yarns wrap at 80 characters" with scenarios {
  with_tool(() => {
    yarns = "--contrast navy --contrast gold"
    expect pattern_for("rope.txt --chest 144 --neck 144 --depth 10 --max-run 3 {yarns}") == """
      {heading("144 to 144 sts in 10 rounds, in 12 wedges")}
      MC: cream (#f4ecdc)
      CC1: navy
      CC2: gold

      Round 1:   k144
      Round 2:   k144

      Band 1, rope: 12 repeats of 12 = 144 sts
      Round 3:   (k1 MC, k1 CC1, k2 MC, k1 CC1, k1 MC, k2 CC1, k1 MC, k1 CC1, k1 MC,
                 k1 CC1) 12 times

      Round 4:   k144
      Round 5:   k144
      Round 6:   k144

      Band 2, rope: 12 repeats of 12 = 144 sts
      Round 7:   (k1 MC, k1 CC2, k2 MC, k1 CC2, k1 MC, k2 CC2, k1 MC, k1 CC2, k1 MC,
                 k1 CC2) 12 times

      Round 8:   k144
      Round 9:   k144
      Round 10:  k144

      """
  })
}

test "a contrast that's the main color is refused, whether or not it's knitted" with scenarios {
  with_tool(() => {
    one_band = "three.txt --chest 24 --neck 24 --depth 4 --max-run 3"
    no_fit = "three.txt --chest 97 --neck 97 --depth 20 --max-run 3"
    clashes: List<(Text, Text, Text)> = [
      ("{sweater} --main navy --contrast navy --contrast gold", "navy", "navy"),
      ("{one_band} --main navy --contrast gold --contrast #000080", "#000080", "navy"),
      ("{no_fit} --main #b0452b", "rust (#b0452b)", "#b0452b"),
      ("{sweater} --contrast #F4ECDC", "#F4ECDC", "cream (#f4ecdc)"),
    ]
    for (arguments, contrast, main_color) in clashes {
      expect run_command(arguments)
        == mistake("the contrast {contrast} is the same as the main color, {main_color}")
      expect read_file("yoke.svg") is none and read_file("chart.svg") is none
    }
  })
}

test "colors that are merely close are allowed" with scenarios {
  with_tool(() => {
    pattern = pattern_for("{sweater} --main navy --contrast #000081")
    expect pattern.contains("\nMC: navy\nCC: #000081\n")
  })
}

test "the main color can be a default contrast once others are given" with scenarios {
  with_tool(() => {
    expect run_command("{sweater} --main #b0452b --contrast gold").exit_code == 0
  })
}
