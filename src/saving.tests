// Saving a drawing and quitting, through the real main.
import server/scenarios { becomes_true, main_host, read_file, remove_file, write_file }
import ./layout_file
import ./main { cells_in, files_on_disk, finish, on_machine, press, screen, start, write_layout }
import ./sketch { example_file, good_pack }

with scenarios

test "a pack is drawn, saved and opened again" {
  on_machine(() => {
    write_file("team.csv", "\u{feff}1000, 1\n")
    first = start("pack.json --spacing team.csv")
    press(first, "vjjclvkkClvjjclvkkCvjjhphvkkhp\tvjjplvkklplvjjp", "PASS")
    press(first, "w", "Saved.")
    expect finish(first, "q") == 0 and read_file("pack.json") == layout_file.encode(good_pack())

    second = start()
    press(second, "", "PASS")
    expect finish(second, "q") == 0
  })
}

test "quitting with changes asks first" {
  on_machine(() => {
    (answer, saved) = each(("y", some(1)), ("n", none))
    program = start()
    press(program, "cq", "Save your changes?")
    expect finish(program, answer) == 0 and cells_in("pack.json") == saved
  })
}

test "Esc goes back from quitting, with the changes still there" {
  on_machine(() => {
    program = start()
    press(program, "cq", "Save your changes?")
    press(program, "\x1blc", "2 cells")
    expect finish(program, "qy") == 0 and cells_in("pack.json") == 2
  })
}

test "a table from --spacing is a change that can be saved" {
  on_machine(() => {
    write_layout("pack.json", good_pack())
    write_file("team.csv", "60, 2")
    program = start("pack.json --spacing team.csv")
    press(program, "q", "Save your changes?")
    expect finish(program, "y") == 0 and read_file("pack.json")?.contains(`"60, 2"`) == true
  })
}

// Someone else changes the file.

test "a file is saved again and again, until someone else changes it" {
  on_machine(() => {
    write_layout("pack.json", good_pack())
    program = start()
    for count in [11, 10] {
      press(program, "lx", "{count} cells")
      press(program, "w", "Saved.")
      expect cells_in("pack.json") == count
    }

    write_file("pack.json", "a colleague's")
    press(program, "lxw", "Someone else changed")
    expect read_file("pack.json") == "a colleague's" and cells_in("pack-unsaved-1.json") == 9
  })
}

test "a file that's been deleted is saved again, with no copy" {
  on_machine(() => {
    write_file("module.json", example_file)
    program = start("module.json")
    press(program, "x", "35 cells")
    remove_file("module.json")
    press(program, "w", "Saved.")
    expect cells_in("module.json") == 35 and files_on_disk().keys() == ["module.json"]
  })
}

test "two people who edit one file don't overwrite each other" {
  on_machine(() => {
    (first, second) = (start(), start())
    first.type_text("cw")
    second.type_text("clcw")
    expect becomes_true(5s, () => (screen(first) + screen(second)).contains("Someone else changed"))
    expect [cells_in("pack.json") else 0, cells_in("pack-unsaved-1.json") else 0].sorted() == [1, 2]
  })
}

// The disk fails.

test "a save that fails doesn't quit" {
  on_machine(() => {
    program = start("missing/pack.json")
    press(program, "cqy", "Not saved")
    expect finish(program, "qn") == 0
  })
}

test "a save that's cut off leaves the old drawing or the new one" {
  on_machine(() => {
    write_layout("pack.json", good_pack())
    program = start()
    press(program, "x", "11 cells")
    simulate(() => {
      program.type_text("w")
      _ = program.wait_for_exit(2s)
    })

    count = cells_in("pack.json")
    expect count == 11 or (count == 12 and not screen(program).contains("Saved."))
  })
}

test "a save that fails after its file is replaced can be tried again" {
  on_machine(() => {
    write_layout("pack.json", good_pack())
    program = start()

    // The new file is synced and renamed, and then its folder's sync fails.
    main_host().edit_disk((edit disk) => disk.syncs_before_failure = 1)
    press(program, "xw", "Not saved")
    expect cells_in("pack.json") == 11

    main_host().edit_disk((edit disk) => disk.syncs_before_failure = none)
    press(program, "lxw", "Saved.")
    expect cells_in("pack.json") == 10
  })
}

test "wherever a save fails, quitting with y leaves the file as it is on the screen" {
  on_machine(() => {
    write_layout("pack.json", good_pack())
    program = start()
    step = each(0..12)
    main_host().edit_disk((edit disk) => disk.failing_changes = [step])
    program.type_text("xw")
    expect becomes_true(5s, () => screen(program).lower_ascii().contains("saved"))

    main_host().edit_disk((edit disk) => disk.failing_changes = [])
    (typed, count) = each(("", 11), ("lx", 10), ("u", 12))
    expect finish(program, "{typed}qy") == 0 and cells_in("pack.json") == count
  })
}
