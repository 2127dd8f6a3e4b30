// Exporting by o and by --export, through the real main.
import tasks
import server/scenarios { main_host, read_file, run_command, start_command, write_file }
import ./cutter { Bounds, CuttingFile, is_about }
import ./design { Design }
import ./drawing
import ./grid { Spot }
import ./layout { Layout }
import ./layout_file
import ./main { files_on_disk, finish, names_in, on_machine, press, screen, start, write_layout }
import ./report
import ./sketch {
  Doodle, at, bolted_module, example_as_it_comes, example_module, good_pack, rated, review_of,
  row_of, sketch,
}

with scenarios

const parts: List<Text> = ["top.svg", "bottom.svg", "report.txt"]
const parts_with_cut: List<Text> = parts + ["top-cut.svg", "bottom-cut.svg"]

const export_command = "pack.json --export --out out"

fn exported(part: Str) -> Text { read_file("out/pack-{part}") else "" }

fn parts_in(folder: Str) -> List<Text> {
  parts_with_cut.filter_map(part => read_file("{folder}/pack-{part}"))
}

fn cutting_file(name: Str, side: Str) -> CuttingFile {
  CuttingFile.read(read_file("out/{name}-{side}-cut.svg") else panic("there's no cutting file"))
}

// Exports a pack that passes, and then reverses one of its cells. Returns what each part of the
// next export should hold.
fn spoil_an_exported_pack() -> List<Text> {
  var drawn = good_pack()
  write_layout("pack.json", drawn)
  expect run_command(export_command).exit_code == 0
  expect parts.all(part => exported(part).contains("PASS"))

  drawn.flip_cells([Spot { row: 1, column: 1 }])
  write_layout("pack.json", drawn)
  found = review_of(drawn)
  [
    drawing.svg(found, :top, "pack"),
    drawing.svg(found, :bottom, "pack"),
    report.write(found, "pack"),
  ]
}

// The names come from the export's folder, so this also covers any file that's added to it.
fn expect_verdict_and_count_in_every_file(drawn: Layout, passes: Bool) {
  write_layout("pack.json", drawn)
  expect run_command("{export_command} --cut").exit_code == if passes { 0 } else { 1 }
  expect names_in("out").size >= parts_with_cut.size

  upright = drawn.cells.values().count(cell => cell is :upright)
  flipped = drawn.cells.values().count(cell => cell is :flipped)
  count = " {(upright + flipped).with_noun("cell", "cells")} ({upright} upright, {flipped} flipped)"
  for name in names_in("out") {
    text = read_file("out/{name}") else panic("{name} was just listed")
    expect text.contains("PASS") == passes and text.contains("FAIL") != passes
    expect text.contains(count)
  }
}

// What an export says.

test "o exports the drawing as it is on the screen, saved or not" {
  on_machine(() => {
    write_layout("pack.json", good_pack())
    program = start("pack.json --out out")
    press(program, "o", "PASS: exported both faces and out/pack-report.txt")
    press(program, "xo", "FAIL: exported")
    for part in parts {
      expect exported(part).contains("FAIL") and exported(part).contains("11 cells")
    }

    expect finish(program, "qn") == 0
  })
}

test "--export needs no terminal, and its exit code is the verdict" {
  on_machine(() => {
    expect run_command("pack.json --export").exit_code == 2 and read_file("pack-report.txt") is none

    write_layout("pack.json", good_pack())
    expect run_command("pack.json --export --out out").exit_code == 0
    expect exported("top.svg").contains("top face")
      and exported("bottom.svg").contains("bottom face")

    write_file("strict.csv", "60, 2")
    expect run_command("pack.json --export --out out --spacing strict.csv").exit_code == 1
    expect exported("report.txt").contains("TOO CLOSE")
    expect read_file("pack.json") == layout_file.encode(good_pack())
  })
}

test "a face that's above the table fails the export, and its plates don't become neighbors" {
  on_machine(() => {
    write_layout("pack.json", row_of(20))
    write_file("team.csv", "60, 1")
    expect run_command("pack.json --export --out out --spacing team.csv").exit_code == 1
    expect parts.all(part => exported(part).contains("FAIL"))
    expect exported("report.txt").contains("2. Spacing: B1 to B11 is at 72 V, which is above")
    expect exported("report.txt").contains("B10 B11")
      and not exported("report.txt").contains("B1 B11")
  })
}

test "with no current set, the module passes and all three files say so" {
  on_machine(() => {
    write_layout("pack.json", example_module())
    press(start("pack.json --out out"), each("o", "llgo"), "PASS: exported")
    expect parts.all(part => exported(part).contains("Current not checked"))
  })
}

test "a saved current fails the export, until there are lugs and the fold can carry it" {
  on_machine(() => {
    write_layout("pack.json", example_module())
    first = start()
    press(first, "s\t\t\t\t\t\t60\t5\r", "3/3 Current: B4 carries 60 A")
    expect finish(first, "qy") == 0 and run_command(export_command).exit_code == 1
    expect parts.all(part => exported(part).contains("FAIL") and exported(part).contains("60 A"))

    second = start()
    press(second, "\tjgjjjgs\t\t\t\t\t\t\x1557.7\r", "PASS")
    expect finish(second, "qy") == 0 and run_command(export_command).exit_code == 0
    expect read_file("pack.json") == layout_file.encode(bolted_module(57.7))
  })
}

test "every file of any export has the drawing's verdict and cell count" (doodle: Doodle) {
  on_machine(() => {
    drawn = doodle.layout()
    expect_verdict_and_count_in_every_file(row_of(drawn.cells.size + 1), true)
    expect_verdict_and_count_in_every_file(drawn, review_of(drawn).passes)
  })
}

// Cutting files.

test "--cut adds a cutting file for each face, and leaves the other three as they are" {
  on_machine(() => {
    write_layout("module.json", example_module())
    cut = run_command("module.json --export --cut --out out")
    expect cut.exit_code == 0 and names_in("out").size == 5
    expect cut.stdout == "PASS: exported both faces and out/module-report.txt, with cutting files\n"
    for (side, count) in [("top", 6), ("bottom", 7)] {
      file = cutting_file("module", side)
      expect file.outlines.size == count and file.width == 233.2 and file.height == 180.066
    }

    plain = run_command("module.json --export --out plain")
    expect plain.exit_code == 0
    expect plain.stdout == "PASS: exported both faces and plain/module-report.txt\n"
    expect names_in("plain") == ["module-bottom.svg", "module-report.txt", "module-top.svg"]
    expect names_in("plain").all(name => read_file("plain/{name}") == read_file("out/{name}"))
  })
}

test "with --cut, o cuts the drawing that's on the screen, and the option isn't saved" {
  on_machine(() => {
    write_layout("module.json", example_module())
    program = start("module.json --cut --out out")
    for (typed, setback, width) in [("\t", "1 mm", 31.0), ("+", "1.25 mm", 30.5)] {
      press(program, typed, "B1: 0 V, setback {setback}")
      press(program, "o", "cutting files")
      expect names_in("out").size == 5
      expect is_about(Bounds.of(cutting_file("module", "bottom").outlines[0]).width, width)
    }

    expect finish(program, "qy") == 0
    press(start("module.json --out later"), "o", "PASS: exported")
    expect names_in("later").size == 3
  })
}

test "a cutting file's title is its picture's line of verdict and count" {
  on_machine(() => {
    write_layout("module.json", example_as_it_comes())
    expect run_command("module.json --export --cut --out out").exit_code == 1
    verdict = each("FAIL", "PASS")
    if verdict == "PASS" {
      press(start("module.json --cut --out out"), "n++o", "PASS: exported")
    }

    line = "{verdict}: 36 cells (18 upright, 18 flipped), 12S3P, 43.2 V"
    for (side, count) in [("top", 6), ("bottom", 7)] {
      expect read_file("out/module-{side}.svg")?.contains(">{line}</text>") == true
      expect read_file("out/module-{side}-cut.svg")?.contains("<title>{line}</title>") == true
      expect cutting_file("module", side).outlines.size == count
    }
  })
}

test "a ring is cut with its hole, and lugs and taps leave no mark" {
  on_machine(() => {
    var drawn = sketch("/+.-", ".aa/a.a/.aa", "/a.b")
    drawn.set_design(Design { series: 2, parallel: 1 })
    drawn.set_spacing(example_module().spacing)
    drawn.set_lugs(:bottom, [at("r2c1"), at("r2c3")], true)
    write_layout("pack.json", rated(drawn, 100))
    expect run_command("{export_command} --cut").exit_code == 0

    widths = cutting_file("pack", "top").outlines.map(cuts => Bounds.of(cuts).width).sorted()
    expect widths is [hole, rim] and is_about(hole, 23.0) and is_about(rim, 65.0)

    hexagons = cutting_file("pack", "bottom").outlines
    expect hexagons.map(cuts => cuts.size) == [6, 6]
    for bounds in hexagons.map(cuts => Bounds.of(cuts)) {
      expect is_about(bounds.width, 21.0) and is_about(bounds.height, 24.249)
    }
  })
}

// Replacing the last export.

test "a failing drawing's cutting files don't stay beside a later PASS" {
  on_machine(() => {
    write_layout("pack.json", bolted_module(60))
    failed = run_command("{export_command} --cut")
    expect failed.exit_code == 1 and names_in("out").size == 5
    expect failed.stdout
      == "FAIL: exported both faces and out/pack-report.txt, with cutting files\n"

    write_layout("pack.json", good_pack())
    write_file("out/other-top-cut.svg", "another layout's")
    expect run_command(export_command).exit_code == 0
    expect names_in("out")
      == ["other-top-cut.svg", "pack-bottom.svg", "pack-report.txt", "pack-top.svg"]
  })
}

test "a plain export says that it removed the cutting files, and the next doesn't" {
  on_machine(() => {
    write_layout("module.json", example_as_it_comes())
    expect run_command("module.json --export --cut").exit_code == 1
    for ending in ["; old cutting files removed", ""] {
      plain = run_command("module.json --export")
      expect plain.stdout == "FAIL: exported both faces and ./module-report.txt{ending}\n"
      expect plain.exit_code == 1
        and files_on_disk().keys().count(name => name.contains("module-")) == 3
    }
  })
}

test "whatever was in the folder, an export mentions a removal just if a file has gone" {
  on_machine(() => {
    write_layout("pack.json", row_of(2))
    write_file("out/other-top-cut.svg", "another layout's")
    for part in parts_with_cut {
      if each(false, true) { write_file("out/pack-{part}", "old") }
    }

    before = names_in("out")
    (cut, extra) = each(("", ""), ("--cut", ", with cutting files"))
    shown = if each(false, true) {
      editor = start("pack.json --out out {cut}")
      press(editor, "o", "exported")
      screen(editor)
    } else {
      run_command("{export_command} {cut}").stdout
    }

    ending = if before.all(name => names_in("out").has(name)) {
      ""
    } else {
      "; old cutting files removed"
    }

    expect shown.trim().lines().last()
      == "PASS: exported both faces and out/pack-report.txt{extra}{ending}"
  })
}

test "a table that has one of the export's names is refused, and any other is accepted" {
  on_machine(() => {
    write_layout("a.json", row_of(4))
    name = each("a-report.txt", "a-top.svg", "tables/a-bottom.svg")
    write_file(name, "60, 1")
    refused = run_command("a.json --spacing ./{name} {each("--export", "")}")
    expect read_file(name) == "60, 1" and scenarios.count_files_containing("<svg") == 0
    expect refused.exit_code == 2 and refused.stderr.contains("rename")

    write_file("b-report.txt", "60, 1")
    expect run_command("a.json --spacing b-report.txt --export").exit_code == 0
  })
}

// The names come from a real export, so this also covers any file that's added to it.
test "whatever an export writes, a table of that name is refused with no file touched" {
  on_machine(() => {
    file = each("pack.json", "in/été 2.json.json", "pack")
    write_layout(file, row_of(2))
    expect run_command("'{file}' --export --cut --out trial").exit_code == 0
    names = names_in("trial")
    expect names.size >= parts_with_cut.size

    (folder, out) = each(("", ""), ("out/", "--out ./out/"), ("tables/", "--out out"))
    cut = each("", "--cut")
    for name in names {
      write_file("{folder}{name}", "60, 1")
      before = files_on_disk()
      command = "'{file}' --spacing '{folder}{name}' {out} {cut}"
      expect run_command("{command} --export").exit_code == 2

      editor = start_command(command, has_terminal: true)
      editor.type_text("oqy")
      expect editor.wait_for_exit(10s) == 2 and files_on_disk() == before
    }
  })
}

// An export fails.

test "o says so if it couldn't export" {
  on_machine(() => {
    write_file("out", "not a folder")
    press(start("pack.json --out out"), "o", "Not exported")
  })
}

test "an export that can't start leaves the last one alone" {
  on_machine(() => {
    _ = spoil_an_exported_pack()
    earlier = parts.map(part => exported(part))
    write_file("team.csv", "60, 1")
    write_file(each("pack.json", "team.csv"), "shopping list")
    expect run_command("{export_command} --spacing team.csv").exit_code == 2
    expect parts.map(part => exported(part)) == earlier
  })
}

test "an export that fails says so, and leaves no earlier report" {
  on_machine(() => {
    write_layout("pack.json", good_pack())
    write_file("out/pack-report.txt", "PASS")
    write_file("out/pack-bottom.svg/in-the-way", "")
    refused = run_command("pack.json --export --out out")
    expect refused.exit_code == 2 and refused.stderr.contains("Not exported")
    expect read_file("out/pack-report.txt") is none
  })
}

test "a part that can't be replaced doesn't leave an old PASS in the others" {
  on_machine(() => {
    write_layout("pack.json", good_pack())
    blocked = each(parts)
    for part in parts {
      write_file(
        if part == blocked { "out/pack-{part}/in-the-way" } else { "out/pack-{part}" },
        "PASS",
      )
    }

    refused = run_command(export_command)
    expect refused.exit_code == 2 and refused.stderr.contains("pack-{blocked}")
    expect parts.filter(part => exported(part) != "") == []
  })
}

test "a cutting file that can't be removed stops the export, and leaves no old part" {
  on_machine(() => {
    write_layout("pack.json", good_pack())
    blocked = each("top-cut.svg", "bottom-cut.svg")
    write_file("out/pack-{blocked}/in-the-way", "")
    for part in parts_with_cut {
      if part != blocked { write_file("out/pack-{part}", "old") }
    }

    refused = run_command("{export_command} {each("", "--cut")}")
    expect refused.exit_code == 2 and refused.stderr.contains("pack-{blocked}")
    expect names_in("out") == ["pack-{blocked}/in-the-way"]
  })
}

test "a cutting file that can't be looked at doesn't leave an old PASS" {
  on_machine(() => {
    _ = spoil_an_exported_pack()
    main_host().edit_disk((edit disk) => disk.denied = ["out/pack-top-cut.svg"])
    expect run_command(export_command).exit_code == 2 and names_in("out") == []
  })
}

test "an export to a full disk leaves no old PASS" {
  on_machine(() => {
    _ = spoil_an_exported_pack()
    for part in parts { write_file("out/pack-{part}", "PASS") }  // Removing these frees no room.
    main_host().edit_disk((edit disk) => disk.free_bytes = 0)
    expect run_command(export_command).exit_code == 2
    expect parts.filter(part => exported(part) != "") == []
  })
}

test "an export that's cut off never mixes old parts with new ones" {
  on_machine(() => {
    wanted = spoil_an_exported_pack()
    earlier = parts.map(part => exported(part))
    exit_code = simulate(() => run_command(export_command).exit_code)

    left = parts.filter_map(part => read_file("out/pack-{part}"))
    expect left.all(text => wanted.has(text)) or left.all(text => earlier.has(text))
    expect exit_code != 0
    if exit_code == 1 or exported("report.txt").contains("FAIL") { expect left == wanted }
  })
}

test "an export that's cut off never leaves an old cutting file among new parts" {
  on_machine(() => {
    write_layout("pack.json", row_of(2))
    expect run_command("{export_command} --cut").exit_code == 0
    write_layout("pack.json", row_of(3))
    cut = each("", "--cut")
    expect run_command("pack.json --export --out trial {cut}").exit_code == 0
    (earlier, wanted) = (parts_in("out"), parts_in("trial"))

    exit_code = simulate(() => run_command("{export_command} {cut}").exit_code)
    left = parts_in("out")
    expect left.all(text => wanted.has(text)) or left.all(text => earlier.has(text))
    if exit_code == 0 or wanted.has(exported("report.txt")) { expect left == wanted }
  })
}

// Two exports run at once.

test "two exports at once leave the whole of one or the other" {
  on_machine(() => {
    write_layout("pack.json", good_pack())
    write_file("strict.csv", "60, 2")
    commands: List<Text> = [export_command, "{export_command} --spacing strict.csv"]
    exit_codes =
      simulate(only: [], () => tasks.map(commands, command => run_command(command).exit_code))
    expect exit_codes == [0, 1]
    expect ["PASS", "FAIL"].any(verdict => parts.all(part => exported(part).contains(verdict)))
  })
}

test "two exports at once leave cutting files just if the last one wrote them" {
  on_machine(() => {
    write_layout("a/pack.json", row_of(2))
    write_layout("b/pack.json", row_of(3))
    commands: List<Text> = [
      "a/pack.json --export --cut",
      "b/pack.json --export {each("", "--cut")}",
    ]
    for index, command in commands {
      expect run_command("{command} --out alone{index}").exit_code == 0
    }

    exit_codes = simulate(only: [], () => {
      tasks.map(commands, command => run_command("{command} --out out").exit_code)
    })

    expect exit_codes == [0, 0] and [parts_in("alone0"), parts_in("alone1")].has(parts_in("out"))
  })
}

test "of two plain exports at once, just one says that it removed the cutting files" {
  on_machine(() => {
    write_layout("pack.json", row_of(2))
    expect run_command("{export_command} --cut").exit_code == 0
    messages = simulate(only: [], () => tasks.map([1, 2], _ => run_command(export_command).stdout))
    expect messages.count(message => message.contains("removed")) == 1
  })
}
