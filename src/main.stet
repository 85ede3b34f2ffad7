// Takes a run from its options to its pattern, and says which files it may change on the way.
import cli
import file_changes
import io
import system
import ./design
import ./input { BadInput, Options }
import ./motif { Motif }
import ./palette { Palette }
import ./refusal
import ./saving
import ./spacing { Spacing }
import ./taste { Taste }
import ./written
import ./yoke { Yoke }

// A run fails with one of these, or with BadInput.
data NoFit { message: Text }
data NotWritten { message: Text }

// A run only changes files in these ways, so it can write or remove nothing but the drawings.
claim never uses files except [
  files.read,
  io.make_folders,
  io.Folder.open_to_edit,
  io.Folder.remove,
  io.Folder.sync,
  file_changes.with_uncommitted_file_in,
  file_changes.save_many,
  file_changes.SaveBatch.stage,
]

claim before io.make_folders(path) { is_the_out_folder(path) }
claim before io.Folder.open_to_edit(path) { is_the_out_folder(path) }
claim before io.Folder.remove(folder, name) { is_a_drawing(folder, name) }
claim before file_changes.SaveBatch.stage(_, folder, name) { is_a_drawing(folder, name) }

spec fn is_the_out_folder(path: Path) -> Bool {
  any cli.read<Options> returned options {
    path.bytes == if options.out is some(out) { out.path().bytes } else { ".".bytes }
  }
}

spec fn is_a_drawing(folder: io.Folder, name: Str) -> Bool {
  name is "yoke.svg" | "chart.svg"
    and any io.Folder.open_to_edit returned opened { identical(opened, folder) }
}

fn save(options: Options, yoke: Yoke, palette: Palette) {
  out = options.out?.path()
  if options.motifs is some(file) and saving.would_replace(file.path(), out) {
    fail BadInput { message: "a drawing would be saved over {file.text()}" }
  }

  saving.save_drawings(out, yoke, palette)
  io.print_error("Saved {saving.paths(out).map(path => "{path}").join(" and ")}")
}

fn run(options: Options) {
  // The yoke is designed from the knitter's own motifs, as she spaced them.
  claim before design.design(_, designed_from, _, _) {
    any Options.read_motifs returned drawn {
      any Options.read_spacing returned spacing { designed_from == spacing.applied_to(drawn) }
    }
  }

  // So no band goes without its space, has it twice or gets another's.
  claim before written.pattern(printed, _) {
    any Options.read_motifs returned drawn {
      any Options.read_spacing returned spacing { has_its_spaces(printed, drawn, spacing) }
    }
  }

  request = options.request()
  palette = options.read_palette()
  originals = options.read_motifs()
  plan = options.read_plan(originals)
  taste = Taste(options.variation, originals, request.max_run)

  // From here on, there are only the motifs as the knitter spaced them.
  motifs = options.read_spacing(originals).applied_to(originals)
  for motif in motifs {
    if plan.leaves_out(motif, request.max_run) {
      io.print_error("Left out {motif.name}: it has a run of {motif.longest_run()} in one color.")
    }
  }

  yoke = design.design(request, motifs, plan, taste) else {
    why = refusal.explain(request, motifs, plan)
    fail NoFit { message: why.message(options.has_own_bands()) }
  }

  save(options, yoke, palette) catch io.Error(e) { fail NotWritten { message: "{e}" } }
  io.write_stdout(written.pattern(yoke, palette)) catch e { fail NotWritten { message: "{e}" } }
}

spec fn has_its_spaces(yoke: Yoke, originals: [Motif], spacing: Spacing) -> Bool {
  every section in yoke.sections {
    if section is :band(band) {
      any motif in originals {
        motif.name == band.motif.name
          and band.motif.width() == motif.width() + (spacing.by_name.get(motif.name) else 0)
      }
    }
  }
}

fn main() -> u8 {
  options = cli.read<Options>("yoke") catch e { return cli.report(e) }
  run(options) catch failure {
    match failure {
      NoFit { message } => {
        io.print_error(message)
        return 1
      }
      BadInput { message } => return io.report(2, "yoke: {system.unquoted_line(message)}")
      NotWritten { message } => return io.report(3, "yoke: {system.unquoted_line(message)}")
    }
  }

  0
}
