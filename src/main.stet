import cli
import file_changes
import io
import system
import ./collection
import ./design
import ./motif { Motif, max_space }
import ./palette { Palette, YarnShade }
import ./plan { Plan }
import ./refusal
import ./request { Request, Rounds, Stitches }
import ./saving
import ./spacing { Spacing }
import ./taste { Taste }
import ./written
import ./yoke { Yoke }

// Stacks color motifs around a round yoke, prints the pattern, and saves yoke.svg and chart.svg.
data Options {
  motifs: cli.File?,          // a collection of motifs, in place of the built-in one
  chest: Stitches,            // stitches at the base of the yoke, body and sleeves together
  neck: Stitches,             // stitches at the neck
  depth: Rounds,              // rounds from the chest to the neck
  max_run: Stitches,          // the longest run allowed in one color
  band: List<Text>,           // the next band up: a name, . for any one, or ... for any number
  without: List<Text>,        // a motif that no band may use
  space: List<Text>,          // put N more stitches, from 0 to 12, between a motif's repeats
  variation: Int = 1,         // another number favors other motifs
  main: YarnShade?,           // the main color, as in CSS (#f4ecdc by default)
  contrast: List<YarnShade>,  // a contrast color; give several, and the bands take turns
  out: cli.File?,             // the folder to save in (this one by default)
} where neck <= chest, "--neck can't be more than --chest"

Options is cli.Cli {
  motifs as "MOTIFS",
  band as "--band NAME",
  without as "--without NAME",
  space as "--space NAME=N",
  main as "--main COLOR",
  contrast as "--contrast COLOR",
  out as "-o --out FOLDER"
}

fn Options.has_own_bands(self) -> Bool { not (@band.is_empty() and @without.is_empty()) }

// Each holds the message for the user.
type Failure = no_fit(Text) | bad_input(Text) | not_written(Text)

// A run only changes files in these ways, so it can write or remove nothing but the drawings.
claim never uses files except [
  files.read,
  io.make_folders,
  io.Folder.open_to_edit,
  io.Folder.remove,
  io.Folder.sync,
  file_changes.with_uncommitted_file_in,
  file_changes.save_many,
  file_changes.SaveBatch.stage,
]

claim before io.make_folders(path) { is_the_out_folder(path) }
claim before io.Folder.open_to_edit(path) { is_the_out_folder(path) }
claim before io.Folder.remove(folder, name) { is_a_drawing(folder, name) }
claim before file_changes.SaveBatch.stage(_, folder, name) { is_a_drawing(folder, name) }

spec fn is_the_out_folder(path: Path) -> Bool {
  any cli.read<Options> returned options {
    path.bytes == if options.out is some(out) { out.path().bytes } else { ".".bytes }
  }
}

spec fn is_a_drawing(folder: io.Folder, name: Str) -> Bool {
  name is "yoke.svg" | "chart.svg"
    and any io.Folder.open_to_edit returned opened { identical(opened, folder) }
}

fn read_motifs(file: cli.File?) -> List<Motif> {
  named = file else return collection.built_in
  text = io.read_text(named.path()) catch e { fail Failure.bad_input("{e}") }
  motifs = collection.parse(text) catch bad {
    fail Failure.bad_input("{named.text()}, line {bad.number}: {bad.problem.message}")
  }

  if motifs.is_empty() { fail Failure.bad_input("{named.text()} has no motifs") }
  motifs
}

fn read_plan(options: Options, motifs: [Motif]) -> Plan {
  Plan.parse(options.band, options.without, motifs) catch mistake {
    fail Failure.bad_input(match mistake {
      :unknown(name) => no_motif_named(name, motifs)
      :in_both(name) => "{name} is in both --band and --without"
      :no_motifs_left => "no motifs left: every one is in --without"
    })
  }
}

fn read_spacing(options: Options, motifs: [Motif]) -> Spacing {
  Spacing.parse(options.space, motifs) catch mistake {
    fail Failure.bad_input(match mistake {
      :malformed(word) => "--space takes NAME=N, with N from 0 to {max_space}, not \"{word}\""
      :unknown(name) => no_motif_named(name, motifs)
      :twice(name) => "{name} is in --space twice"
    })
  }
}

fn no_motif_named(name: Str, motifs: [Motif]) -> Text {
  "no motif named {name}; the collection has {motifs.map(motif => motif.name).join(", ")}"
}

fn save(options: Options, yoke: Yoke, palette: Palette) {
  out = options.out?.path()
  if options.motifs is some(file) and saving.would_replace(file.path(), out) {
    fail Failure.bad_input("a drawing would be saved over {file.text()}")
  }

  saving.save_drawings(out, yoke, palette)
  io.print_error("Saved {saving.paths(out).map(path => "{path}").join(" and ")}")
}

fn run(options: Options) {
  // The yoke is designed from the knitter's own motifs, as she spaced them.
  claim before design.design(_, designed_from, _, _) {
    any read_motifs returned drawn {
      any read_spacing returned spacing { designed_from == spacing.applied_to(drawn) }
    }
  }

  // So no band goes without its space, has it twice or gets another's.
  claim before written.pattern(printed, _) {
    any read_motifs returned drawn {
      any read_spacing returned spacing { has_its_spaces(printed, drawn, spacing) }
    }
  }

  Options { chest, neck, depth, max_run, .. } = options
  request = Request { chest, neck, depth, max_run }
  palette = Palette(options.main, options.contrast) catch clash {
    fail Failure.bad_input(
      "the contrast {clash.contrast} is the same as the main color, {clash.main}"
    )
  }

  originals = read_motifs(options.motifs)
  plan = read_plan(options, originals)
  taste = Taste(options.variation, originals, max_run)

  // From here on, there are only the motifs as the knitter spaced them.
  motifs = read_spacing(options, originals).applied_to(originals)
  for motif in motifs {
    if plan.leaves_out(motif, max_run) {
      io.print_error("Left out {motif.name}: it has a run of {motif.longest_run()} in one color.")
    }
  }

  yoke = design.design(request, motifs, plan, taste) else fail Failure.no_fit(
    refusal.explain(request, motifs, plan).message(options.has_own_bands())
  )

  save(options, yoke, palette) catch io.Error(e) { fail Failure.not_written("{e}") }
  io.write_stdout(written.pattern(yoke, palette)) catch e { fail Failure.not_written("{e}") }
}

spec fn has_its_spaces(yoke: Yoke, originals: [Motif], spacing: Spacing) -> Bool {
  every section in yoke.sections {
    if section is :band(band) {
      any motif in originals {
        motif.name == band.motif.name
          and band.motif.width() == motif.width() + (spacing.by_name.get(motif.name) else 0)
      }
    }
  }
}

fn main() -> u8 {
  options = cli.read<Options>("yoke") catch e { return cli.report(e) }
  run(options) catch failure {
    match failure {
      :no_fit(message) => {
        io.print_error(message)
        return 1
      }
      :bad_input(message) => return io.report(2, "yoke: {system.unquoted_line(message)}")
      :not_written(message) => return io.report(3, "yoke: {system.unquoted_line(message)}")
    }
  }

  0
}
