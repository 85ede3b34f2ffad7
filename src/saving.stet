// Saves the two drawings together. src/main.stet claims that no other file is changed.
import file_changes
import io
import tasks
import ./chart
import ./palette { Palette }
import ./picture
import ./yoke { Yoke }

// In a path, a Literal counts as written in place. A Str would count as data, which changes the
// links that the path may follow.
table Drawing | file_name: Literal {
  picture     | "yoke.svg"
  chart       | "chart.svg"
}

fn Drawing.svg(self, yoke: Yoke, palette: Palette) -> Text {
  match self {
    :picture => picture.draw(yoke, palette)
    :chart => chart.draw(yoke, palette)
  }
}

// With no `out`, it's in the working folder.
fn Drawing.path(self, out: Path?) -> Path {
  if out is some(folder) { "{folder}/{@file_name}" } else { "{@file_name}" }
}

pub fn paths(out: Path?) -> List<Path> { Drawing.all.map(drawing => drawing.path(out)) }

pub fn would_replace(file: Path, out: Path?) -> Bool {
  paths(out).any(path => io.is_same_file(file, path))
}

pub fn save_drawings(out: Path?, yoke: Yoke, palette: Palette) {
  if out is some(folder) { io.make_folders(folder) }
  save_together(out else ".", Drawing.all.map(drawing => (drawing, drawing.svg(yoke, palette))))
}

// Never leaves a new file beside an old one, or beside one from another run. The old ones stay
// until the new ones are all written, and are gone before any of those takes its name.
fn save_together(path: Path, drawings: [(Drawing, Text)]) {
  folder = io.Folder.open_to_edit(path)
  in_turn(folder, () => file_changes.save_many(batch => {
    for (drawing, svg) in drawings {
      options = file_changes.SaveOptions { mode: 0o666 }
      batch.stage(folder, drawing.file_name, options, add => add(svg))
    }

    for (drawing, _) in drawings { folder.remove(drawing.file_name) }
  }))
}

// Waits until no other run is saving in the folder. Locking the folder would take the right to edit
// all of it, so the turn is a draft that's never committed. With `overwrite: :nothing`, a name can
// have only one of those at a time.
fn in_turn(folder: io.Folder, save: fn() fails io.Error) {
  exclusive = file_changes.SaveOptions { mode: 0o666, overwrite: :nothing }
  var has_had_turn = false
  while not has_had_turn {
    file_changes.with_uncommitted_file_in(folder, ".yoke-turn", exclusive, _ => {
      has_had_turn = true
      save()
    }) catch e {
      if has_had_turn { fail e }
      if e.reason is not :busy or tasks.sleep(10ms) is not :woke { fail folder.error("", e.reason) }
    }
  }

  folder.sync()  // Otherwise a power cut could bring the draft back.
}
