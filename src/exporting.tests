// Exporting by o and by --export, through the real main.
import tasks
import server/scenarios { main_host, read_file, run_command, start_command, write_file }
import ./cutter { Bounds, CuttingFile, is_about }
import ./design { Design }
import ./layout { Layout }
import ./layout_file
import ./main { files_in, files_on_disk, finish, on_machine, press, screen, start, write_layout }
import ./report
import ./sketch {
  Doodle, at, bolted_module, example_as_it_comes, example_module, good_pack, rated, review_of,
  row_of, sketch,
}
import ./svg

with scenarios

const example_table: [u8] = embed "../examples/spacing.csv"
const export_command = "pack.json --export --out out"

// What that writes, without --cut and with it.
const plain_names: List<Text> = ["pack-bottom.svg", "pack-report.txt", "pack-top.svg"]
const all_names: List<Text> = plain_names + ["pack-bottom-cut.svg", "pack-top-cut.svg"]

fn all_three_say(words: Str) -> Bool {
  files = files_in("out")
  files.keys() == plain_names and files.all((_, text) => text.contains(words))
}

fn cutting_file(name: Str, side: Str) -> CuttingFile {
  CuttingFile.read(files_in("out")["{name}-{side}-cut.svg"])
}

fn spoiled_pack() -> Layout {
  var drawn = good_pack()
  drawn.flip_cells([at("r1c1")])
  drawn
}

// Exports a pack that passes, and then reverses one of its cells.
fn spoil_an_exported_pack() {
  write_layout("pack.json", good_pack())
  expect run_command(export_command).exit_code == 0 and all_three_say("PASS")
  write_layout("pack.json", spoiled_pack())
}

// The names come from the export's folder, so this also covers any file that's added to it.
fn expect_verdict_and_count_in_every_file(drawn: Layout, passes: Bool) {
  write_layout("pack.json", drawn)
  expect run_command("{export_command} --cut").exit_code == if passes { 0 } else { 1 }
  expect files_in("out").size >= all_names.size

  upright = drawn.cells.values().count(cell => cell is :upright)
  flipped = drawn.cells.values().count(cell => cell is :flipped)
  count = " {(upright + flipped).with_noun("cell", "cells")} ({upright} upright, {flipped} flipped)"
  for _, text in files_in("out") {
    expect text.contains("PASS") == passes and text.contains("FAIL") != passes
    expect text.contains(count)
  }
}

// What an export says.

test "README.md's first pack passes, and is exported" {
  on_machine(() => {
    write_file("examples/spacing.csv", example_table)
    program = start("pack.json --spacing examples/spacing.csv --out tmp")
    steps = ["vjjlllc", "vkkfhhvjjf", "vkkhpllvjjlp", "\tvkkp", "hvjjhphvkkp"]
    press(program, steps.join(""), "PASS  12 cells: 4S3P, 14.4 V (intended 4S3P)")
    press(program, "wo", "PASS: exported both faces and tmp/pack-report.txt")
    expect finish(program, "q") == 0 and files_in("tmp").keys() == plain_names
    expect run_command("pack.json --export --out tmp").exit_code == 0
  })
}

test "o exports the drawing as it is on the screen, saved or not" {
  on_machine(() => {
    write_layout("pack.json", good_pack())
    program = start("pack.json --out out")
    press(program, "o", "PASS: exported both faces and out/pack-report.txt")
    press(program, "xo", "FAIL: exported")
    expect all_three_say("FAIL") and all_three_say("11 cells")
    expect finish(program, "qn") == 0
  })
}

test "--export needs no terminal, and its exit code is the verdict" {
  on_machine(() => {
    expect run_command("pack.json --export").exit_code == 2 and read_file("pack-report.txt") is none

    write_layout("pack.json", good_pack())
    expect run_command("pack.json --export --out out").exit_code == 0
    expect files_in("out")["pack-top.svg"].contains("top face")
      and files_in("out")["pack-bottom.svg"].contains("bottom face")

    write_file("strict.csv", "60, 2")
    expect run_command("pack.json --export --out out --spacing strict.csv").exit_code == 1
    expect all_three_say("FAIL") and files_in("out")["pack-report.txt"].contains("TOO CLOSE")
    expect read_file("pack.json") == layout_file.encode(good_pack())
  })
}

test "an export's files are the drawing's two pictures and its report" {
  on_machine(() => {
    spoil_an_exported_pack()
    expect run_command(export_command).exit_code == 1
    (files, found) = (files_in("out"), review_of(spoiled_pack()))
    expect files["pack-top.svg"] == svg.picture(found, :top, "pack")
    expect files["pack-bottom.svg"] == svg.picture(found, :bottom, "pack")
    expect files["pack-report.txt"] == report.write(found, "pack")
  })
}

test "a face that's above the table fails the export, and its plates don't become neighbors" {
  on_machine(() => {
    write_layout("pack.json", row_of(20))
    write_file("team.csv", "60, 1")
    expect run_command("pack.json --export --out out --spacing team.csv").exit_code == 1
    expect all_three_say("FAIL")
    text = files_in("out")["pack-report.txt"]
    expect text.contains("2. Spacing: B1 to B11 is at 72 V, which is above")
    expect text.contains("B10 B11") and not text.contains("B1 B11")
  })
}

test "with no current set, the module passes and all three files say so" {
  on_machine(() => {
    write_layout("pack.json", example_module())
    press(start("pack.json --out out"), each("o", "llgo"), "PASS: exported")
    expect all_three_say("Current not checked")
  })
}

test "a saved current fails the export, until there are lugs and the fold can carry it" {
  on_machine(() => {
    write_layout("pack.json", example_module())
    first = start()
    press(first, "s\t\t\t\t\t\t60\t5\r", "3/3 Current: B4 carries 60 A")
    expect finish(first, "qy") == 0 and run_command(export_command).exit_code == 1
    expect all_three_say("FAIL") and all_three_say("60 A")

    second = start()
    press(second, "\tjgjjjgs\t\t\t\t\t\t\x1557.7\r", "PASS")
    expect finish(second, "qy") == 0 and run_command(export_command).exit_code == 0
    expect read_file("pack.json") == layout_file.encode(bolted_module(57.7))
  })
}

test "every file of any export has the drawing's verdict and cell count" (doodle: Doodle) {
  on_machine(() => {
    drawn = doodle.layout()
    expect_verdict_and_count_in_every_file(row_of(drawn.cells.size + 1), true)
    expect_verdict_and_count_in_every_file(drawn, review_of(drawn).passes)
  })
}

// Cutting files.

test "--cut adds a cutting file for each face, and leaves the other three as they are" {
  on_machine(() => {
    write_layout("module.json", example_module())
    cut = run_command("module.json --export --cut --out out")
    expect cut.exit_code == 0 and files_in("out").size == 5
    expect cut.stdout == "PASS: exported both faces and out/module-report.txt, with cutting files\n"
    for (side, count) in [("top", 6), ("bottom", 7)] {
      file = cutting_file("module", side)
      expect file.outlines.size == count and file.width == 233.2 and file.height == 180.066
    }

    plain = run_command("module.json --export --out plain")
    expect plain.exit_code == 0
    expect plain.stdout == "PASS: exported both faces and plain/module-report.txt\n"
    expect files_in("plain").keys() == ["module-bottom.svg", "module-report.txt", "module-top.svg"]
    expect files_in("plain").all((name, text) => read_file("out/{name}") == text)
  })
}

test "with --cut, o cuts the drawing that's on the screen, and the option isn't saved" {
  on_machine(() => {
    write_layout("module.json", example_module())
    program = start("module.json --cut --out out")
    for (typed, setback, width) in [("\t", "1 mm", 31.0), ("+", "1.25 mm", 30.5)] {
      press(program, typed, "B1: 0 V, setback {setback}")
      press(program, "o", "cutting files")
      expect files_in("out").size == 5
      expect is_about(Bounds.of(cutting_file("module", "bottom").outlines[0]).width, width)
    }

    expect finish(program, "qy") == 0
    press(start("module.json --out later"), "o", "PASS: exported")
    expect files_in("later").size == 3
  })
}

test "a cutting file's title is its picture's line of verdict and count" {
  on_machine(() => {
    write_layout("module.json", example_as_it_comes())
    expect run_command("module.json --export --cut --out out").exit_code == 1
    verdict = each("FAIL", "PASS")
    if verdict == "PASS" {
      press(start("module.json --cut --out out"), "n++o", "PASS: exported")
    }

    line = "{verdict}: 36 cells (18 upright, 18 flipped), 12S3P, 43.2 V"
    for (side, count) in [("top", 6), ("bottom", 7)] {
      expect read_file("out/module-{side}.svg")?.contains(">{line}</text>") == true
      expect read_file("out/module-{side}-cut.svg")?.contains("<title>{line}</title>") == true
      expect cutting_file("module", side).outlines.size == count
    }
  })
}

test "a ring is cut with its hole, and lugs and taps leave no mark" {
  on_machine(() => {
    var drawn = sketch("/+.-", ".aa/a.a/.aa", "/a.b")
    drawn.set_design(Design { series: 2, parallel: 1 })
    drawn.set_spacing(example_module().spacing)
    drawn.set_lugs(:bottom, [at("r2c1"), at("r2c3")], true)
    write_layout("pack.json", rated(drawn, 100))
    expect run_command("{export_command} --cut").exit_code == 0

    widths = cutting_file("pack", "top").outlines.map(cuts => Bounds.of(cuts).width).sorted()
    expect widths is [hole, rim] and is_about(hole, 23.0) and is_about(rim, 65.0)

    hexagons = cutting_file("pack", "bottom").outlines
    expect hexagons.map(cuts => cuts.size) == [6, 6]
    for bounds in hexagons.map(cuts => Bounds.of(cuts)) {
      expect is_about(bounds.width, 21.0) and is_about(bounds.height, 24.249)
    }
  })
}

// Replacing the last export.

test "a failing drawing's cutting files don't stay beside a later PASS" {
  on_machine(() => {
    write_layout("pack.json", bolted_module(60))
    failed = run_command("{export_command} --cut")
    expect failed.exit_code == 1 and files_in("out").size == 5
    expect failed.stdout
      == "FAIL: exported both faces and out/pack-report.txt, with cutting files\n"

    write_layout("pack.json", good_pack())
    write_file("out/other-top-cut.svg", "another layout's")
    expect run_command(export_command).exit_code == 0
    expect files_in("out").keys()
      == ["other-top-cut.svg", "pack-bottom.svg", "pack-report.txt", "pack-top.svg"]
  })
}

test "a plain export says that it removed the cutting files, and the next doesn't" {
  on_machine(() => {
    write_layout("module.json", example_as_it_comes())
    expect run_command("module.json --export --cut").exit_code == 1
    for ending in ["; old cutting files removed", ""] {
      plain = run_command("module.json --export")
      expect plain.stdout == "FAIL: exported both faces and ./module-report.txt{ending}\n"
      expect plain.exit_code == 1
        and files_on_disk().keys().count(name => name.contains("module-")) == 3
    }
  })
}

test "whatever was in the folder, an export mentions a removal just if a file has gone" {
  on_machine(() => {
    write_layout("pack.json", row_of(2))
    write_file("out/other-top-cut.svg", "another layout's")
    for name in all_names {
      if each(false, true) { write_file("out/{name}", "old") }
    }

    before = files_in("out").keys()
    (cut, extra) = each(("", ""), ("--cut", ", with cutting files"))
    shown = if each(false, true) {
      editor = start("pack.json --out out {cut}")
      press(editor, "o", "exported")
      screen(editor)
    } else {
      run_command("{export_command} {cut}").stdout
    }

    ending = if before.all(name => files_in("out").has(name)) {
      ""
    } else {
      "; old cutting files removed"
    }

    expect shown.trim().lines().last()
      == "PASS: exported both faces and out/pack-report.txt{extra}{ending}"
  })
}

test "a table that has one of the export's names is refused, and any other is accepted" {
  on_machine(() => {
    write_layout("a.json", row_of(4))
    name = each("a-report.txt", "a-top.svg", "tables/a-bottom.svg")
    write_file(name, "60, 1")
    refused = run_command("a.json --spacing ./{name} {each("--export", "")}")
    expect read_file(name) == "60, 1" and scenarios.count_files_containing("<svg") == 0
    expect refused.exit_code == 2 and refused.stderr.contains("rename")

    write_file("b-report.txt", "60, 1")
    expect run_command("a.json --spacing b-report.txt --export").exit_code == 0
  })
}

// The names come from a real export, so this also covers any file that's added to it.
test "whatever an export writes, a table of that name is refused with no file touched" {
  on_machine(() => {
    file = each("pack.json", "in/été 2.json.json", "pack")
    write_layout(file, row_of(2))
    expect run_command("'{file}' --export --cut --out trial").exit_code == 0
    names = files_in("trial").keys()
    expect names.size >= all_names.size

    (folder, out) = each(("", ""), ("out/", "--out ./out/"), ("tables/", "--out out"))
    cut = each("", "--cut")
    for name in names {
      write_file("{folder}{name}", "60, 1")
      before = files_on_disk()
      command = "'{file}' --spacing '{folder}{name}' {out} {cut}"
      expect run_command("{command} --export").exit_code == 2

      editor = start_command(command, has_terminal: true)
      editor.type_text("oqy")
      expect editor.wait_for_exit(10s) == 2 and files_on_disk() == before
    }
  })
}

// An export fails.

test "o says so if it couldn't export" {
  on_machine(() => {
    write_file("out", "not a folder")
    press(start("pack.json --out out"), "o", "Not exported")
  })
}

test "an export that can't start leaves the last one alone" {
  on_machine(() => {
    spoil_an_exported_pack()
    earlier = files_in("out")
    write_file("team.csv", "60, 1")
    write_file(each("pack.json", "team.csv"), "shopping list")
    expect run_command("{export_command} --spacing team.csv").exit_code == 2
    expect files_in("out") == earlier
  })
}

test "an export that fails says so, and leaves no earlier report" {
  on_machine(() => {
    write_layout("pack.json", good_pack())
    write_file("out/pack-report.txt", "PASS")
    write_file("out/pack-bottom.svg/in-the-way", "")
    refused = run_command("pack.json --export --out out")
    expect refused.exit_code == 2 and refused.stderr.contains("Not exported")
    expect read_file("out/pack-report.txt") is none
  })
}

test "an old file that can't be removed stops the export, and leaves no old PASS in the others" {
  on_machine(() => {
    write_layout("pack.json", good_pack())
    old_names = each(plain_names, all_names)
    blocked = each(old_names)
    for name in old_names {
      write_file(if name == blocked { "out/{name}/in-the-way" } else { "out/{name}" }, "PASS")
    }

    refused = run_command("{export_command} {each("", "--cut")}")
    expect refused.exit_code == 2 and refused.stderr.contains(blocked)
    expect files_in("out").keys() == ["{blocked}/in-the-way"]
  })
}

test "a cutting file that can't be looked at doesn't leave an old PASS" {
  on_machine(() => {
    spoil_an_exported_pack()
    main_host().edit_disk((edit disk) => disk.denied = ["out/pack-top-cut.svg"])
    expect run_command(export_command).exit_code == 2 and files_in("out").is_empty()
  })
}

test "an export to a full disk leaves no old PASS" {
  on_machine(() => {
    spoil_an_exported_pack()
    for name in plain_names { write_file("out/{name}", "PASS") }  // Removing these frees no room.
    main_host().edit_disk((edit disk) => disk.free_bytes = 0)
    expect run_command(export_command).exit_code == 2
    expect files_in("out").is_empty()
  })
}

test "an export that's cut off never mixes old files with new ones" {
  on_machine(() => {
    (before, was_cut, drawn, cut, verdict_code) = each(
      (good_pack(), "", spoiled_pack(), "", 1),
      (row_of(2), "--cut", row_of(3), "", 0),
      (row_of(2), "--cut", row_of(3), "--cut", 0),
    )
    write_layout("pack.json", before)
    expect run_command("{export_command} {was_cut}").exit_code == 0
    write_layout("pack.json", drawn)
    expect run_command("pack.json --export --out trial {cut}").exit_code == verdict_code
    (earlier, wanted) = (files_in("out"), files_in("trial"))

    exit_code = simulate(() => run_command("{export_command} {cut}").exit_code)
    var left = files_in("out")

    // A save that's cut off may leave a temporary file.
    left.retain((name, _) => all_names.has(name))
    expect [earlier, wanted].any(whole => left.all((name, text) => whole.get(name) == text))
    if left.get("pack-report.txt") == wanted["pack-report.txt"] { expect left == wanted }
    if exit_code is 0 | 1 { expect exit_code == verdict_code and left == wanted }
  })
}

// Two exports run at once.

test "two exports at once leave the whole of one or the other, and nothing else" {
  on_machine(() => {
    write_layout("pack.json", good_pack())
    write_layout("a/pack.json", row_of(2))
    write_layout("b/pack.json", row_of(3))
    write_file("strict.csv", "60, 2")
    (commands, verdict_codes) = each<(List<Text>, List<Int>)>(
      (["pack.json", "pack.json --spacing strict.csv"], [0, 1]),
      (["a/pack.json --cut", "b/pack.json"], [0, 0]),
      (["a/pack.json --cut", "b/pack.json --cut"], [0, 0]),
    )
    for index, command in commands {
      expect run_command("{command} --export --out alone{index}").exit_code == verdict_codes[index]
    }

    exit_codes = simulate(only: [], () => {
      tasks.map(commands, command => run_command("{command} --export --out out").exit_code)
    })

    expect exit_codes == verdict_codes
    expect [files_in("alone0"), files_in("alone1")].has(files_in("out"))
  })
}

test "of two plain exports at once, just one says that it removed the cutting files" {
  on_machine(() => {
    write_layout("pack.json", row_of(2))
    expect run_command("{export_command} --cut").exit_code == 0
    messages = simulate(only: [], () => tasks.map([1, 2], _ => run_command(export_command).stdout))
    expect messages.count(message => message.contains("removed")) == 1
  })
}
