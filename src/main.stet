import cli
import file_changes
import io
import system
import tasks
import ./chart
import ./collection
import ./design
import ./motif { Motif, max_space }
import ./palette { Palette, YarnShade }
import ./picture
import ./plan { Plan }
import ./refusal
import ./request { Request, Rounds, Stitches }
import ./spacing { Spacing }
import ./taste { Taste }
import ./written
import ./yoke { Yoke }

// Stacks color motifs around a round yoke, prints the pattern, and saves yoke.svg and chart.svg.
data Options {
  motifs: cli.File?,          // a collection of motifs, in place of the built-in one
  chest: Stitches,            // stitches at the base of the yoke, body and sleeves together
  neck: Stitches,             // stitches at the neck
  depth: Rounds,              // rounds from the chest to the neck
  max_run: Stitches,          // the longest run allowed in one color
  band: List<Text>,           // the next band up: a name, . for any one, or ... for any number
  without: List<Text>,        // a motif that no band may use
  space: List<Text>,          // put N more stitches, from 0 to 12, between a motif's repeats
  variation: Int = 1,         // another number favors other motifs
  main: YarnShade?,           // the main color, as in CSS (#f4ecdc by default)
  contrast: List<YarnShade>,  // a contrast color; give several, and the bands take turns
  out: cli.File?,             // the folder to save in (this one by default)
} where neck <= chest, "--neck can't be more than --chest"

Options is cli.Cli {
  motifs as "MOTIFS",
  band as "--band NAME",
  without as "--without NAME",
  space as "--space NAME=N",
  main as "--main COLOR",
  contrast as "--contrast COLOR",
  out as "-o --out FOLDER"
}

fn Options.has_own_bands(self) -> Bool { not (@band.is_empty() and @without.is_empty()) }

// Each holds the message for the user.
type Failure = no_fit(Text) | bad_input(Text) | not_written(Text)

// A run only changes files in these ways, so it can write or remove nothing but the drawings.
claim never uses files except [
  files.read,
  io.make_folders,
  io.Folder.open_to_edit,
  io.Folder.remove,
  io.Folder.sync,
  file_changes.with_uncommitted_file_in,
  file_changes.save_many,
  file_changes.SaveBatch.stage,
]

claim before io.make_folders(path) { is_the_out_folder(path) }
claim before io.Folder.open_to_edit(path) { is_the_out_folder(path) }
claim before io.Folder.remove(folder, name) { is_a_drawing(folder, name) }
claim before file_changes.SaveBatch.stage(_, folder, name) { is_a_drawing(folder, name) }

spec fn is_the_out_folder(path: Path) -> Bool {
  any cli.read<Options> returned options {
    path.bytes == if options.out is some(out) { out.path().bytes } else { ".".bytes }
  }
}

spec fn is_a_drawing(folder: io.Folder, name: Str) -> Bool {
  name is "yoke.svg" | "chart.svg"
    and any io.Folder.open_to_edit returned opened { identical(opened, folder) }
}

fn read_motifs(file: cli.File?) -> List<Motif> {
  named = file else return collection.built_in
  text = io.read_text(named.path()) catch e { fail Failure.bad_input("{e}") }
  motifs = collection.parse(text) catch bad {
    fail Failure.bad_input("{named.text()}, line {bad.number}: {bad.problem.message}")
  }

  if motifs.is_empty() { fail Failure.bad_input("{named.text()} has no motifs") }
  motifs
}

fn read_plan(options: Options, motifs: [Motif]) -> Plan {
  Plan.parse(options.band, options.without, motifs) catch mistake {
    fail Failure.bad_input(match mistake {
      :unknown(name) => no_motif_named(name, motifs)
      :in_both(name) => "{name} is in both --band and --without"
      :no_motifs_left => "no motifs left: every one is in --without"
    })
  }
}

fn read_spacing(options: Options, motifs: [Motif]) -> Spacing {
  Spacing.parse(options.space, motifs) catch mistake {
    fail Failure.bad_input(match mistake {
      :malformed(word) => "--space takes NAME=N, with N from 0 to {max_space}, not \"{word}\""
      :unknown(name) => no_motif_named(name, motifs)
      :twice(name) => "{name} is in --space twice"
    })
  }
}

fn no_motif_named(name: Str, motifs: [Motif]) -> Text {
  "no motif named {name}; the collection has {motifs.map(motif => motif.name).join(", ")}"
}

fn save_drawings(options: Options, yoke: Yoke, palette: Palette) {
  picture_file: Path = if options.out is some(out) { "{out.path()}/yoke.svg" } else { "yoke.svg" }
  chart_file: Path = if options.out is some(out) { "{out.path()}/chart.svg" } else { "chart.svg" }
  if options.motifs is some(motifs) {
    if io.is_same_file(motifs.path(), picture_file) or io.is_same_file(motifs.path(), chart_file) {
      fail Failure.bad_input("a drawing would be saved over {motifs.text()}")
    }
  }

  folder: Path = if options.out is some(out) { out.path() } else { "." }
  if options.out is some(out) { io.make_folders(out.path()) }
  save_together(folder, [
    ("yoke.svg", picture.draw(yoke, palette)),
    ("chart.svg", chart.draw(yoke, palette)),
  ])
  io.print_error("Saved {picture_file} and {chart_file}")
}

// Never leaves a new file beside an old one, or beside one from another run. The old ones stay
// until the new ones are all written, and are gone before any of those takes its name.
fn save_together(path: Path, files: [(Str, Text)]) {
  folder = io.Folder.open_to_edit(path)
  in_turn(folder, () => file_changes.save_many(batch => {
    for (name, text) in files {
      batch.stage(folder, name, file_changes.SaveOptions { mode: 0o666 }, add => add(text))
    }

    for (name, _) in files { folder.remove(name) }
  }))
}

// Waits until no other run is saving in the folder. Locking the folder would take the right to edit
// all of it, so the turn is a draft that's never committed. With `overwrite: :nothing`, a name can
// have only one of those at a time.
fn in_turn(folder: io.Folder, save: fn() fails io.Error) {
  exclusive = file_changes.SaveOptions { mode: 0o666, overwrite: :nothing }
  var has_had_turn = false
  while not has_had_turn {
    file_changes.with_uncommitted_file_in(folder, ".yoke-turn", exclusive, _ => {
      has_had_turn = true
      save()
    }) catch e {
      if has_had_turn { fail e }
      if e.reason is not :busy or tasks.sleep(10ms) is not :woke { fail folder.error("", e.reason) }
    }
  }

  folder.sync()  // Otherwise a power cut could bring the draft back.
}

fn run(options: Options) {
  // The yoke is designed from the knitter's own motifs, as she spaced them.
  claim before design.design(_, designed_from, _, _) {
    any read_motifs returned drawn {
      any read_spacing returned spacing { designed_from == spacing.applied_to(drawn) }
    }
  }

  // So no band goes without its space, has it twice or gets another's.
  claim before written.pattern(printed, _) {
    any read_motifs returned drawn {
      any read_spacing returned spacing { has_its_spaces(printed, drawn, spacing) }
    }
  }

  Options { chest, neck, depth, max_run, .. } = options
  request = Request { chest, neck, depth, max_run }
  palette = Palette(options.main, options.contrast) catch clash {
    fail Failure.bad_input(
      "the contrast {clash.contrast} is the same as the main color, {clash.main}"
    )
  }

  originals = read_motifs(options.motifs)
  plan = read_plan(options, originals)
  taste = Taste(options.variation, originals, max_run)

  // From here on, there are only the motifs as the knitter spaced them.
  motifs = read_spacing(options, originals).applied_to(originals)
  for motif in motifs {
    if plan.leaves_out(motif, max_run) {
      io.print_error("Left out {motif.name}: it has a run of {motif.longest_run()} in one color.")
    }
  }

  yoke = design.design(request, motifs, plan, taste) else fail Failure.no_fit(
    refusal.explain(request, motifs, plan).message(options.has_own_bands())
  )

  save_drawings(options, yoke, palette) catch io.Error(e) { fail Failure.not_written("{e}") }
  io.write_stdout(written.pattern(yoke, palette)) catch e { fail Failure.not_written("{e}") }
}

spec fn has_its_spaces(yoke: Yoke, originals: [Motif], spacing: Spacing) -> Bool {
  every section in yoke.sections {
    if section is :band(band) {
      any motif in originals {
        motif.name == band.motif.name
          and band.motif.width() == motif.width() + (spacing.by_name.get(motif.name) else 0)
      }
    }
  }
}

fn main() -> u8 {
  options = cli.read<Options>("yoke") catch e { return cli.report(e) }
  run(options) catch failure {
    match failure {
      :no_fit(message) => {
        io.print_error(message)
        return 1
      }
      :bad_input(message) => return io.report(2, "yoke: {system.unquoted_line(message)}")
      :not_written(message) => return io.report(3, "yoke: {system.unquoted_line(message)}")
    }
  }

  0
}
