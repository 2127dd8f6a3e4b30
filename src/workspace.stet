// The files that belong to one layout.
import io
import settings
import ./layout { Layout, Side }
import ./layout_file
import ./report
import ./review { Review }
import ./spacing_table { SpacingTable }
import ./svg

pub data Failure { message: Text }

pub Failure is Shown {
  fn text(self) -> Text { @message }
}

pub type Workspace {
  file: Path,
  // Other files go in this folder, with names that begin with `name`.
  folder: Path,
  pub readonly name: Text,
  wants_cutting_files: Bool,
  // What `file` held when it was last read or saved.
  on_disk: List<u8>?,
  // What we've tried to save since. A save that failed may still have replaced the file.
  attempts: List<List<u8>> = [],
}

// It's fine for the file not to exist yet.
pub fn Workspace.open(file: Path, folder: Path, wants_cutting_files: Bool) -> Workspace
    fails Failure {
  on_disk: List<u8>? = io.read(file) catch e {
    if e.reason is not :missing { fail Failure { message: "can't read the layout: {e}" } }
    none
  }

  path = file.display()
  (first, last) = path.cut_last('/')
  name = (last else first).trim_suffix(".json")
  Workspace { file, folder, name, wants_cutting_files, on_disk }
}

pub fn Workspace.saved_layout(self) -> Layout? fails Failure {
  layout_file.decode(try @on_disk) catch e {
    fail Failure { message: "{@file.display()} isn't a valid layout: {e}" }
  }
}

// A table that has one of the export's names is refused, whatever folder it's in.
pub fn Workspace.read_spacing(self, file: Path) -> SpacingTable fails Failure {
  if file.name() is some(name) and ExportFile.all.any(each => @path_of(each).name() == name) {
    fail Failure {
      message: "rename the spacing table {file.display()}, since this layout's export writes a file of that name",
    }
  }

  rules = SpacingTable.parse(io.read_text(file).trim_prefix("\u{feff}")) catch e {
    fail Failure { message: "can't read the spacing table: {e}" }
  }

  if rules.rows.is_empty() {
    fail Failure { message: "{file.display()} has no spacing rows" }
  }

  rules
}

data ChangedOnDisk {}

// If someone else has saved the file meanwhile, theirs stays and this layout goes in a copy.
pub fn Workspace.save(edit self, drawn: Layout) fails Failure {
  bytes = layout_file.encode(drawn).into_bytes()
  io.update(@file, had => {
    if had is some(there) and not @is_expected(there) { fail ChangedOnDisk {} }
    bytes
  }) catch e {
    match e {
      io.Error(reason) => {
        @attempts.push_unique(bytes)
        fail Failure { message: "Not saved: {reason}" }
      }
      ChangedOnDisk(_) => fail Failure {
        message: "Someone else changed the file, so yours is in {@save_copy(drawn)}",
      }
    }
  }

  @on_disk = bytes
  @attempts.clear()
}

fn Workspace.is_expected(self, contents: [u8]) -> Bool {
  @on_disk == contents or @attempts.any(attempt => attempt == contents)
}

// Saves under a name that's not in use, and returns that name. If the export folder won't take the
// copy, it goes under the user's home folder.
pub fn Workspace.save_copy(self, drawn: Layout) -> Text fails Failure {
  @save_copy_in(@folder, drawn) catch first {
    @save_copy_in(spare_folder(), drawn) catch second {
      fail Failure { message: "Not saved: {first}, and {second}" }
    }
  }
}

fn spare_folder() -> Path {
  settings.path("HOME/layout_board-unsaved") else fail settings.invalid("HOME", "it isn't set")
}

fn Workspace.save_copy_in(self, folder: Path, drawn: Layout) -> Text {
  // It saves the whole drawing, and has no way to replace or remove a file.
  claim if succeeds { io.save_new(_, layout_file.encode(drawn), _) returned _ }
  claim never uses files except [io.make_folders, io.exists, io.save_new]

  // It only gives up if the folder is at fault, and never because a name was taken.
  claim if fails {
    io.make_folders failed _
      or io.exists failed _
      or any io.save_new(_, _, _) failed refusal { refusal.reason is not :exists }
  }

  io.make_folders(folder)
  contents = layout_file.encode(drawn)
  var number = 0
  loop {
    number += 1
    path: Path = "{folder}/{@name}-unsaved-{number}.json"
    if io.exists(path) { continue }

    // Another editor may have taken the name since we looked.
    io.save_new(path, contents) catch io.Error { reason: :exists, .. } { continue }
    return path.display()
  }
}

// Every file that an export can write, in the order that old ones are removed. If that's cut off, a
// report isn't left without the rest of its export, nor a cutting file without its picture.
table ExportFile | ending: Str {
  report         | "report.txt"
  top_cut        | "top-cut.svg"
  bottom_cut     | "bottom-cut.svg"
  top_picture    | "top.svg"
  bottom_picture | "bottom.svg"
}

fn Workspace.path_of(self, file: ExportFile) -> Path { @part(file.ending) }

// The export's claims spell out each name with this, so that they don't rely on ExportFile.
fn Workspace.part(self, ending: Str) -> Path { "{@folder}/{@name}-{ending}" }

// How long an export waits for another to finish. The largest grid takes about a quarter of this.
const time_to_get_turn = 1m

// Writes both faces, any cutting files and the report, and returns a line that says so. The last
// export is removed first and the report is written last, so a failure never leaves an old PASS
// among new files. Old cutting files always go, or they'd be taken for this drawing's.
pub fn Workspace.export(self, found: Review) -> Text fails Failure {
  // Nothing is written until all five old files are gone.
  claim before io.save(_, _, _) {
    was_removed(@part("top.svg"))
      and was_removed(@part("bottom.svg"))
      and was_removed(@part("top-cut.svg"))
      and was_removed(@part("bottom-cut.svg"))
      and was_removed(@part("report.txt"))
  }

  // Each face's cutting file is saved under its own name, and none is drawn unless it's wanted.
  claim if succeeds and @wants_cutting_files {
    has_cutting_file(@part("top-cut.svg"), found, :top)
      and has_cutting_file(@part("bottom-cut.svg"), found, :bottom)
  }

  claim if not @wants_cutting_files { svg.cutting_file never called }
  claim never uses files except [io.make_folders, io.lock, io.exists, io.remove, io.save]

  {
    _turn = @take_turn()
    has_dropped_cutting_files = @remove_last_export()
    @write_export(found)
    @export_message(found, has_dropped_cutting_files)
  } catch e {
    fail Failure { message: "Not exported: {e}" }
  }
}

spec fn was_removed(path: Path) -> Bool { io.remove(path, _) returned _ }

spec fn has_cutting_file(path: Path, found: Review, side: Side) -> Bool {
  io.save(path, svg.cutting_file(found, side), _) returned _
}

fn Workspace.take_turn(self) -> io.Lock {
  io.make_folders(@folder)
  io.lock("{@folder}/", time_to_get_turn)
}

// Returns whether it removed a cutting file that won't be replaced. It goes on past a file that
// can't be looked at or removed, since the others may say PASS, and fails at the end.
fn Workspace.remove_last_export(self) -> Bool {
  claim every file in ExportFile.all { io.remove(@path_of(file), _) called }
  claim if succeeds {
    every file in ExportFile.all { was_removed(@path_of(file)) }
  }

  var failure: io.Error? = none
  had_unwanted = @has_unwanted_cutting_file() catch e {
    failure = e
    false
  }

  for file in ExportFile.all {
    io.remove(@path_of(file)) catch e { failure = e }
  }

  if failure is some(e) { fail e }
  had_unwanted
}

fn Workspace.has_unwanted_cutting_file(self) -> Bool {
  not @wants_cutting_files and (io.exists(@path_of(:top_cut)) or io.exists(@path_of(:bottom_cut)))
}

// The report comes last, so that it's only there if the rest are.
fn Workspace.write_export(self, found: Review) {
  io.save(@path_of(:top_picture), svg.picture(found, :top, @name))
  io.save(@path_of(:bottom_picture), svg.picture(found, :bottom, @name))
  if @wants_cutting_files {
    io.save(@path_of(:top_cut), svg.cutting_file(found, :top))
    io.save(@path_of(:bottom_cut), svg.cutting_file(found, :bottom))
  }

  io.save(@path_of(:report), report.write(found, @name))
}

fn Workspace.export_message(self, found: Review, has_dropped_cutting_files: Bool) -> Text {
  extra = if @wants_cutting_files {
    ", with cutting files"
  } else if has_dropped_cutting_files {
    "; old cutting files removed"
  } else {
    ""
  }

  "{found.verdict()}: exported both faces and {@path_of(:report).display()}{extra}"
}
