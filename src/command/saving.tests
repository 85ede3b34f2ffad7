// Saving the drawings: where they go, that they're replaced together, and that no other file is
// touched.
import file_trees
import server/scenarios { CommandResult, read_file, run_command, write_file }
import ../main {
  cream_and_navy, cream_navy_and_rust, heading, mistake, pattern_for, sweater, with_tool,
}

const first_yoke = "--chest 24 --neck 24 --depth 3 --max-run 5"
const second_yoke = "--chest 32 --neck 32 --depth 3 --max-run 5"

test "the drawings are saved in the folder and colors that were asked for" with scenarios {
  with_tool(() => {
    expect run_command("{sweater} -o new/folder --main black --contrast #ffaa00").exit_code == 0
    for name in ["yoke.svg", "chart.svg"] {
      svg = read_file("new/folder/{name}") else panic("it wasn't saved")
      expect svg.contains("#000000") and svg.contains("#ffaa00") and read_file(name) is none
    }
  })
}

test "I'm told where the drawings were saved" with scenarios {
  with_tool(() => {
    write_file("m.txt", "hooks\n##..\n#...\n\ndots\n.#.\n")
    job = "m.txt --chest 50 --neck 37 --depth 8 --max-run 3 --band hooks --band dots"
    stdout = """
      {heading("50 to 37 sts in 8 rounds, in 4 wedges")}
      {cream_navy_and_rust}

      Round 1:   (k12, k2tog, k11) 2 times; 48 sts remain
      Round 2:   k48

      Band 1, hooks: 12 repeats of 4 = 48 sts
      Round 3:   (k3 MC, k1 CC1) 12 times
      Round 4:   (k2 MC, k2 CC1) 12 times

      Round 5:   k48

      Band 2, dots: 16 repeats of 3 = 48 sts
      Round 6:   (k1 MC, k1 CC2, k1 MC) 16 times

      Round 7:   (k2, k2tog, k2) 8 times; 40 sts remain
      Round 8:   k6, k2tog, k11, k2tog, k11, k2tog, k6; 37 sts remain

      """
    stderr = "Saved new/inner/yoke.svg and new/inner/chart.svg\n"
    expect run_command("{job} --out new/inner") == CommandResult { exit_code: 0, stdout, stderr }
    for name in ["yoke.svg", "chart.svg"] {
      expect read_file("new/inner/{name}")?.contains("50 to 37 sts in 8 rounds") == true
    }
  })
}

test "the collection is never saved over" with scenarios {
  with_tool(() => {
    name = each("yoke.svg", "chart.svg")
    (collection, job) = each(
      ("checks\n#.\n.#\n", sweater),
      ("seeds\n#.\n", "--chest 24 --neck 24 --depth 3 --max-run 3"),
    )
    write_file(name, collection)
    expect run_command("{name} {job}") == mistake("a drawing would be saved over {name}")
    expect read_file(name) == collection
  })
}

test "the collection is left as it was if I give it as the folder" with scenarios {
  with_tool(() => {
    write_file("m.txt", "seeds\n#.\n")
    expect run_command("m.txt --chest 24 --neck 24 --depth 3 --max-run 3 --out m.txt")
      == CommandResult { exit_code: 3, stderr: "yoke: \"m.txt\": it isn't a folder\n" }
    expect read_file("m.txt") == "seeds\n#.\n"
  })
}

test "a drawing that can't be saved is reported" with scenarios {
  with_tool(() => {
    outcome = run_command("{sweater} -o mine.txt")
    expect outcome.exit_code == 3 and outcome.stdout == "" and outcome.stderr.contains("mine.txt")
  })
}

// The chest count on each drawing that's there.
fn chests_drawn() -> List<Int> {
  ["yoke.svg", "chart.svg"].filter_map(name => {
    svg = try read_file(name)
    expect svg.trim().ends_with("</svg>")
    [24, 32].first_where(chest => svg.contains("{chest} to {chest} sts")) else panic("another yoke")
  })
}

test "if one drawing can't be replaced, nor is the other" with scenarios {
  with_tool(() => {
    expect run_command(first_yoke).exit_code == 0
    name = each("chart.svg", "yoke.svg")
    scenarios.main_host().edit_disk(disk => { disk.denied = [name] })
    expect run_command(second_yoke).exit_code == 3
    expect chests_drawn() == [24, 24]
  })
}

test "whatever fails, the drawings that are left show one yoke" with scenarios {
  with_tool(() => {
    expect run_command(first_yoke).exit_code == 0
    outcome = simulate(() => run_command(second_yoke))
    expect Set.of(chests_drawn()).size <= 1
    if outcome.exit_code == 0 { expect chests_drawn() == [32, 32] }

    expect run_command(second_yoke).exit_code == 0
    expect chests_drawn() == [32, 32]
  })
}

test "two runs at once leave the drawings of one of them" with scenarios {
  with_tool(() => scenarios.check_concurrent(first_yoke, second_yoke))
}

test "my pattern.txt is still there for the next run" with scenarios {
  with_tool(() => {
    write_file("m.txt", "seeds\n#.\n")
    write_file("pattern.txt", "checks\n#.\n.#\n")
    expect pattern_for("m.txt --chest 24 --neck 24 --depth 3 --max-run 3") == """
      {heading("24 to 24 sts in 3 rounds, in 12 wedges")}
      {cream_and_navy}

      Round 1:   k24

      Band 1, seeds: 12 repeats of 2 = 24 sts
      Round 2:   (k1 MC, k1 CC) 12 times

      Round 3:   k24

      """
    expect pattern_for("pattern.txt --chest 24 --neck 24 --depth 4 --max-run 3 --contrast red")
      == """
        {heading("24 to 24 sts in 4 rounds, in 12 wedges")}
        MC: cream (#f4ecdc)
        CC: red

        Round 1:   k24

        Band 1, checks: 12 repeats of 2 = 24 sts
        Round 2:   (k1 CC, k1 MC) 12 times
        Round 3:   (k1 MC, k1 CC) 12 times

        Round 4:   k24

        """
  })
}

// Puts files of the knitter's in and around each place that a run can save to, with or without
// earlier drawings. Returns the option for that place, and the start of its files' paths.
fn each_place() -> (Text, Text) {
  for folder in ["", "old/", "old/inner/", "/tmp/"] {
    for name in ["pattern.txt", "yoke.svg.bak", ".hidden"] { write_file("{folder}{name}", name) }
  }

  if each(true, false) {
    expect run_command(first_yoke).exit_code == 0
    expect run_command("{first_yoke} --out old").exit_code == 0
  }

  each(("", ""), ("--out old", "old/"), ("--out new/inner", "new/inner/"))
}

// All that's on the disk, but for the drawings in `place` and the folders that lead to it.
fn other_files(place: Str) -> Map<Text, List<u8>> {
  var others = scenarios.main_host().edit_disk(disk => {
    var everything = copy disk.files
    for folder, _ in disk.folders { everything["{folder}/"] = [] }
    everything
  })

  others.retain(
    (path, _) => path != "{place}yoke.svg"
      and path != "{place}chart.svg"
      and not place.starts_with(path)
  )
  others
}

test "no other file is touched by a run that succeeds or is refused" with scenarios {
  with_tool(() => {
    (out, place) = each_place()
    before = other_files(place)
    runs: List<(Text, Int)> = [
      ("wide.txt --chest 46 --neck 40 --depth 6 --max-run 2", 1),
      ("{second_yoke} --main fluffy", 2),
      ("{second_yoke} --main red --contrast red", 2),
      ("ragged.txt {second_yoke}", 2),
      ("{second_yoke} --band firs", 2),
      ("three.txt {second_yoke}", 0),
    ]
    for (arguments, exit_code) in runs {
      expect run_command("{arguments} {out}").exit_code == exit_code
      expect other_files(place) == before
    }
  })
}

test "no other file is touched by a run that can't save" with scenarios {
  with_tool(() => {
    (out, place) = each_place()
    before = other_files(place)
    obstacle = each("yoke.svg", "chart.svg", "no room")
    scenarios.main_host().edit_disk(disk => {
      if obstacle == "no room" {
        disk.free_bytes = 100
      } else {
        disk.denied = ["{place}{obstacle}"]
      }
    })

    expect run_command("{second_yoke} {out}").exit_code == 3
    expect other_files(place) == before
  })
}

test "a crash or a failing disk leaves my files, and adds only temporary ones" with scenarios {
  with_tool(() => {
    (out, place) = each_place()
    before = other_files(place)
    _ = simulate(() => run_command("{second_yoke} {out}"))
    var after = other_files(place)
    after.retain((path, _) => not file_trees.is_unfinished(path.trim_prefix(place)))
    expect after == before

    expect run_command("{second_yoke} {out}").exit_code == 0
    expect other_files(place) == before
  })
}
