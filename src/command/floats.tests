// Catching a yarn that would float too far from one round into another.
import server/scenarios { read_file, write_file }
import ../main { cream_and_navy, cream_navy_and_rust, heading, pattern_for, sweater, with_tool }

test "I'm told to catch a yarn that would float too far into the next round" with scenarios {
  with_tool(() => {
    job = "--chest 56 --neck 56 --depth 13 --band stars"
    expected = """
      {heading("56 to 56 sts in 13 rounds, in 4 wedges")}
      {cream_and_navy}

      Round 1:   k56

      Band 1, stars: 4 repeats of 14 = 56 sts
      Round 2:   (k1 CC, k3 MC, k1 CC, k5 MC, k1 CC, k3 MC) 4 times
      Round 3:   (k1 CC, k3 MC, k2 CC, k3 MC, k2 CC, k3 MC) 4 times
      Round 4:   (k1 CC, k3 MC, k3 CC, k1 MC, k3 CC, k3 MC) 4 times
      Round 5:   (k1 MC, k4 CC, k1 MC, k1 CC, k1 MC, k1 CC, k1 MC, k4 CC) 4 times
      Round 6:   (k2 MC, k4 CC, k1 MC, k1 CC, k1 MC, k4 CC, k1 MC) 4 times
      Round 7:   (k1 CC, k5 MC, k3 CC, k5 MC) 4 times
      Catch CC behind the first stitch of round 8.
      Round 8:   (k2 MC, k4 CC, k1 MC, k1 CC, k1 MC, k4 CC, k1 MC) 4 times
      Round 9:   (k1 MC, k4 CC, k1 MC, k1 CC, k1 MC, k1 CC, k1 MC, k4 CC) 4 times
      Round 10:  (k1 CC, k3 MC, k3 CC, k1 MC, k3 CC, k3 MC) 4 times
      Round 11:  (k1 CC, k3 MC, k2 CC, k3 MC, k2 CC, k3 MC) 4 times
      Round 12:  (k1 CC, k3 MC, k1 CC, k5 MC, k1 CC, k3 MC) 4 times

      Round 13:  k56

      """
    expect pattern_for("{job} --max-run 5") == expected

    // That float is just seven stitches long.
    expect pattern_for("{job} --max-run 7")
      == expected.replace("Catch CC behind the first stitch of round 8.\n", "")
  })
}

test "the main color can need catching, as can a yarn that sat out a round" with scenarios {
  with_tool(() => {
    write_file("m.txt", "flags\n#.###\n###.#\n##.##\n\nsplit\n.#...\n.....\n..##.\n")
    bands = "--band flags --band split"
    expect pattern_for("m.txt --chest 20 --neck 20 --depth 9 --max-run 4 {bands}") == """
      {heading("20 to 20 sts in 9 rounds, in 4 wedges")}
      {cream_navy_and_rust}

      Round 1:   k20

      Band 1, flags: 4 repeats of 5 = 20 sts
      Round 2:   (k2 CC1, k1 MC, k2 CC1) 4 times
      Round 3:   (k1 CC1, k1 MC, k3 CC1) 4 times
      Catch MC behind the first stitch of round 4.
      Round 4:   (k3 CC1, k1 MC, k1 CC1) 4 times

      Round 5:   k20

      Band 2, split: 4 repeats of 5 = 20 sts
      Round 6:   (k1 MC, k2 CC2, k2 MC) 4 times
      Round 7:   k20 MC
      Catch CC2 behind the first stitch of round 8.
      Round 8:   (k3 MC, k1 CC2, k1 MC) 4 times

      Round 9:   k20

      """
  })
}

test "floats are measured as the motif is spaced and turned, afresh in each band" with scenarios {
  with_tool(() => {
    write_file("m.txt", "hooks\n#...\n..##\n\nsprigs\n#...\n.##.\n#...\n")
    bands = "--band hooks --band hooks --band sprigs --space hooks=1 --space sprigs=1"
    job = "m.txt --chest 20 --neck 20 --depth 11 --max-run 4 {bands} --contrast red"
    expect pattern_for(job) == """
      {heading("20 to 20 sts in 11 rounds, in 4 wedges")}
      MC: cream (#f4ecdc)
      CC: red

      Round 1:   k20

      Band 1, hooks: 4 repeats of 5 = 20 sts
      Round 2:   (k1 CC, k3 MC, k1 CC) 4 times
      Round 3:   (k2 MC, k1 CC, k2 MC) 4 times

      Round 4:   k20

      Band 2, hooks: 4 repeats of 5 = 20 sts
      Round 5:   (k1 CC, k3 MC, k1 CC) 4 times
      Round 6:   (k2 MC, k1 CC, k2 MC) 4 times

      Round 7:   k20

      Band 3, sprigs: 4 repeats of 5 = 20 sts
      Round 8:   (k3 MC, k1 CC, k1 MC) 4 times
      Round 9:   (k1 MC, k2 CC, k2 MC) 4 times
      Catch CC behind the first stitch of round 10.
      Round 10:  (k3 MC, k1 CC, k1 MC) 4 times

      Round 11:  k20

      """
  })
}

test "the words and the chart both say where to catch a yarn in a sweater" with scenarios {
  with_tool(() => {
    sentence = "Catch CC1 behind the first stitch of round 27."
    expect pattern_for(sweater).contains("\n{sentence}\nRound 27:")
    expect read_file("chart.svg")?.contains(">{sentence}<") == true
  })
}
