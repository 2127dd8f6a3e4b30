// These helpers run the real main on a simulated machine, with a terminal and a disk. The tests
// here are of starting up, and the rest are in saving.tests, rescuing.tests and exporting.tests.
import extra/tui
import server/scenarios {
  HostProcess, becomes_true, main_host, read_file, run_command, start_command, write_file,
}
import ./sketch { good_pack }

with scenarios

pub fn on_machine(scene: fn()) { scenarios.run(main, autostart: false, scene: scene) }

pub fn screen(program: HostProcess) -> Text {
  var pane = tui.Pane.new(120, 24, 0)
  _ = pane.push(program.terminal_output().bytes)
  pane.frame(0).text()
}

// Types the keys, and waits for the screen to show the text.
pub fn press(program: HostProcess, typed: Str, expected: Str) {
  program.type_text(typed)
  expect becomes_true(5s, () => screen(program).contains(expected))
}

pub fn start(arguments: Str = "pack.json") -> HostProcess {
  program = start_command("HOME=home {arguments}", has_terminal: true)
  press(program, "", "face")
  program
}

pub fn finish(program: HostProcess, typed: Str) -> Int? {
  program.type_text(typed)
  exit_code = program.wait_for_exit(10s)
  expect program.terminal_output().contains("\x1b[?1049l")  // The terminal's own screen is back.
  exit_code
}

pub fn write_layout(path: Str, drawn: Layout) { write_file(path, layout_file.encode(drawn)) }

pub fn cells_in(path: Str) -> Int? { layout_file.decode(try read_file(path)).cells.size }

pub fn files_on_disk() -> Map<Text, List<u8>> { main_host().edit_disk((edit disk) => disk.files) }

// The text of each file in the folder, by its name, in order.
pub fn files_in(folder: Str) -> Map<Text, Text> {
  var files = Map<Text, Text>()
  for path in files_on_disk().keys().sorted() {
    name = path.strip_prefix("{folder}/") else continue
    files[name] = read_file(path) else panic("{path} was just listed")
  }

  files
}

test "a layout that we may not read isn't taken for a new one" {
  on_machine(() => {
    write_layout("pack.json", good_pack())
    main_host().edit_disk((edit disk) => disk.denied = ["pack.json"])
    refused = run_command("pack.json")
    expect refused.exit_code == 2 and refused.stderr.contains("can't read the layout")
  })
}

test "a file that can't be read is left alone" {
  on_machine(() => {
    write_file("pack.json", "shopping list")
    refused = run_command("pack.json")
    expect refused.exit_code == 2 and refused.stderr.contains("pack.json isn't a valid layout")
    expect read_file("pack.json") == "shopping list"

    write_file("team.csv", each("15 volts", "# nothing"))
    expect run_command("new.json --spacing team.csv").stderr.contains("spacing row")
  })
}

test "it says so if there's no terminal" {
  on_machine(() => {
    refused = run_command("pack.json")
    expect refused.exit_code == 2 and refused.stderr.contains("can't use the terminal")
  })
}

test "--help explains --cut" {
  on_machine(() => {
    help = run_command("--help").stdout
    expect ["--cut", "outlines", "NAME-top-cut.svg"].all(words => help.contains(words))
  })
}
