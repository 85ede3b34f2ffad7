// Reads the command line and the collection that it names, and words any mistake in them.
import cli
import io
import ./collection
import ./motif { Motif, max_space }
import ./palette { Palette, YarnShade }
import ./plan { Plan }
import ./request { Request, Rounds, Stitches }
import ./spacing { Spacing }

// Stacks color motifs around a round yoke, prints the pattern, and saves yoke.svg and chart.svg.
pub data Options {
  motifs: cli.File?,          // a collection of motifs, in place of the built-in one
  chest: Stitches,            // stitches at the base of the yoke, body and sleeves together
  neck: Stitches,             // stitches at the neck
  depth: Rounds,              // rounds from the chest to the neck
  max_run: Stitches,          // the longest run allowed in one color
  band: List<Text>,           // the next band up: a name, . for any one, or ... for any number
  without: List<Text>,        // a motif that no band may use
  space: List<Text>,          // put N more stitches, from 0 to 12, between a motif's repeats
  variation: Int = 1,         // another number favors other motifs
  main: YarnShade?,           // the main color, as in CSS (#f4ecdc by default)
  contrast: List<YarnShade>,  // a contrast color; give several, and the bands take turns
  out: cli.File?,             // the folder to save in (this one by default)
} where neck <= chest, "--neck can't be more than --chest"

pub Options is cli.Cli {
  motifs as "MOTIFS",
  band as "--band NAME",
  without as "--without NAME",
  space as "--space NAME=N",
  main as "--main COLOR",
  contrast as "--contrast COLOR",
  out as "-o --out FOLDER"
}

pub data BadInput { message: Text }

pub fn Options.request(self) -> Request {
  Request { chest: @chest, neck: @neck, depth: @depth, max_run: @max_run }
}

pub fn Options.has_own_bands(self) -> Bool { not (@band.is_empty() and @without.is_empty()) }

pub fn Options.read_palette(self) -> Palette {
  Palette(@main, @contrast) catch clash {
    fail BadInput {
      message: "the contrast {clash.contrast} is the same as the main color, {clash.main}",
    }
  }
}

// Returns them as they were drawn, with no spacing.
pub fn Options.read_motifs(self) -> List<Motif> {
  file = @motifs else return collection.built_in
  text = io.read_text(file.path()) catch e { fail BadInput { message: "{e}" } }
  motifs = collection.parse(text) catch bad {
    fail BadInput { message: "{file.text()}, line {bad.number}: {bad.problem.message}" }
  }

  if motifs.is_empty() { fail BadInput { message: "{file.text()} has no motifs" } }
  motifs
}

pub fn Options.read_plan(self, motifs: [Motif]) -> Plan {
  Plan.parse(@band, @without, motifs) catch mistake {
    message = match mistake {
      :unknown(name) => no_motif_named(name, motifs)
      :in_both(name) => "{name} is in both --band and --without"
      :no_motifs_left => "no motifs left: every one is in --without"
    }

    fail BadInput { message }
  }
}

pub fn Options.read_spacing(self, motifs: [Motif]) -> Spacing {
  Spacing.parse(@space, motifs) catch mistake {
    message = match mistake {
      :malformed(word) => "--space takes NAME=N, with N from 0 to {max_space}, not \"{word}\""
      :unknown(name) => no_motif_named(name, motifs)
      :twice(name) => "{name} is in --space twice"
    }

    fail BadInput { message }
  }
}

fn no_motif_named(name: Str, motifs: [Motif]) -> Text {
  "no motif named {name}; the collection has {motifs.map(motif => motif.name).join(", ")}"
}
