// Keeping unsaved changes when the editor is stopped, through the real main.
import server/scenarios { read_file, write_file }
import ./grid { Spot }
import ./layout_file
import ./main { cells_in, files_in, files_on_disk, finish, on_machine, press, start, write_layout }
import ./sketch { example_file, good_pack }

with scenarios

test "Ctrl-C and signals keep the changes in a copy, and leave earlier copies alone" {
  on_machine(() => {
    first = start()
    press(first, "c", "1 cell")
    expect finish(first, "\x03") == 130

    second = start()
    press(second, "clc", "2 cells")
    second.signal(each(:term, :hup))
    expect finish(second, "") != 0
    expect cells_in("pack-unsaved-1.json") == 1 and cells_in("pack-unsaved-2.json") == 2
    expect read_file("pack.json") is none
  })
}

test "Ctrl-C makes a copy just when the drawing differs from the saved one" {
  on_machine(() => {
    (typed, copied) = each(("u", some(12)), ("", none), ("uU", none))
    write_layout("pack.json", good_pack())
    program = start()
    press(program, "xw", "Saved.")
    expect finish(program, "{typed}\x03") == 130
    expect cells_in("pack.json") == 11 and cells_in("pack-unsaved-1.json") == copied
  })
}

test "a table from --spacing isn't rescued by itself, but it's in the copy after an edit" {
  on_machine(() => {
    write_file("module.json", example_file)
    write_file("t.csv", "60, 1")
    before = files_on_disk()
    unedited = start("module.json --spacing t.csv")
    for words in ["PASS", "module*"] { press(unedited, "", words) }
    expect finish(unedited, "\x03") == 130 and files_on_disk() == before

    expect finish(start("module.json --spacing t.csv"), "x\x03") == 130
    expect cells_in("module-unsaved-1.json") == 35
    expect read_file("module-unsaved-1.json")?.contains(`"spacing_table": "60, 1"`) == true
  })
}

test "SIGQUIT keeps the changes in a copy, and then ends the program" {
  on_machine(() => {
    write_file("module.json", example_file)
    program = start("module.json")
    press(program, "x", "35 cells")
    program.signal(:quit)
    expect finish(program, "") == 131  // as a shell reports SIGQUIT
    expect cells_in("module-unsaved-1.json") == 35
      and files_on_disk()["module.json"] == example_file
  })
}

// A folder can't be written.

const spare_folder = "home/layout_board-unsaved"

test "a hangup keeps the changes, even if the export folder can't be used" {
  on_machine(() => {
    write_file("out", "not a folder")
    program = start("pack.json --out out")
    press(program, "c", "1 cell")
    program.signal(:hup)
    expect program.wait_for_exit(10s) is not none
    expect cells_in("{spare_folder}/pack-unsaved-1.json") == 1
  })
}

type Mishap = ctrl_c | terminated | hung_up | input_ends | output_breaks | colleague_saves

test "whatever goes wrong, the changes are kept if either folder can be written" {
  on_machine(() => {
    (mishap, blocked) = (each(Mishap.all), each("out", spare_folder))
    write_layout("pack.json", good_pack())
    write_file(blocked, "not a folder")
    program = start("pack.json --out out")
    press(program, "x", "11 cells")
    match mishap {
      :ctrl_c => program.type_text("\x03")
      :terminated => program.signal(:term)
      :hung_up => program.signal(:hup)
      :input_ends => program.close_input()
      :output_breaks => {
        program.close_output()
        program.type_text("l")
        expect program.wait_for_exit(1s) is none  // It goes on for as long as keys can come.
        program.close_input()
      }
      :colleague_saves => {
        write_file("pack.json", "a colleague's")
        program.type_text("w")
      }
    }

    _ = program.wait_for_exit(10s)
    folders = ["out", spare_folder]
    expect folders.filter_map(folder => cells_in("{folder}/pack-unsaved-1.json")) == [11]
  })
}

test "if Ctrl-C can't make a copy, it prints the drawing" {
  on_machine(() => {
    for folder in ["out", spare_folder] { write_file(folder, "not a folder") }
    program = start("pack.json --out out")
    press(program, "clC", "2 cells")
    expect finish(program, "\x03") == 2 and program.terminal_output().contains(`"+-"`)
  })
}

// Several editors stop at once.

// Editor N removes the cell in column N of the first row, counting from 0.
fn drawing_of_editor(index: Int) -> Text {
  var drawn = good_pack()
  drawn.remove_cells([Spot { row: 1, column: index + 1 }])
  layout_file.encode(drawn)
}

test "editors that stop together each get a whole copy, in whatever order they reach the disk" {
  on_machine(() => {
    count = each(2, 4)
    (blocked, usable) = each(("out", spare_folder), (spare_folder, "out"))
    write_file(blocked, "not a folder")
    write_file("{usable}/pack-unsaved-2.json", "an earlier copy")
    editors = List.filled_by(count, index => {
      write_layout("v{index}/pack.json", good_pack())
      editor = start("v{index}/pack.json --out out")
      press(editor, "{"l".repeat(index)}x", "11 cells")
      editor
    })

    simulate(only: [], () => {
      for index, editor in editors {
        match index {
          0 => editor.signal(:hup)
          1 => editor.signal(:term)
          2 => editor.type_text("\x03")
          else => editor.close_input()
        }
      }

      for editor in editors { expect editor.wait_for_exit(10m) is not none }
    })

    wanted = List.filled_by(count, index => drawing_of_editor(index)) + ["an earlier copy"]
    expect read_file("{usable}/pack-unsaved-2.json") == "an earlier copy"
    expect files_in(usable).values().sorted() == wanted.sorted()
  })
}
