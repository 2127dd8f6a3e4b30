// A Session runs the view with no terminal.
import ./layout { Layout }
import ./layout_file
import ./sketch {
  bolted_module, example_as_it_comes, example_module, folded_pack, good_pack, rated, row_of,
}
import ./spacing_table { SpacingTable }

fn screen_of(take start: Layout, typed: Str, size: (Int, Int) = (80, 24)) -> Text {
  var state = App.new(start, "pack"), session = ui.Session.new(size)
  session.send_keys(typed, uses_alt: false)
  session.render((edit provider) => with ui.View = edit provider { show(edit state) }).text()
}

fn screen_after(typed: Str) -> Text { screen_of(Layout.new(), typed) }

fn example_after(typed: Str) -> Text { screen_of(example_as_it_comes(), typed) }

test "the keypad moves diagonally, by its digits or its other keys, and stops at the edge" {
  (down_right, up_right, up_left, down_left) =
    each(("3", "9", "7", "1"), ("\x1b[6~", "\x1b[5~", "\x1b[H", "\x1b[F"))
  typed = [down_right, down_right, up_right, up_left, down_left, down_left, down_left]
  for index, spot in ["r2c1", "r3c2", "r2c2", "r1c2", "r2c1", "r3c1", "r3c1"] {
    expect example_after(typed[..index + 1].join("")).contains("{spot}  T1:")
  }
}

test "cells are placed, flipped and removed at the cursor" {
  expect screen_after("clClcflcx").contains("(+)   (-)   (-)  > · ")
}

test "a marked block is changed all at once" {
  screen = screen_after("vlljc")
  expect screen.contains("6 cells")
  expect screen.contains("  1  (+)   (+)   (+)") and screen.contains("  2     (+)   (+)  >(+)")
}

test "Esc or a second v drops the block" {
  screen = example_after(each("vll\x1bx", "vllvx"))
  expect screen.contains("35 cells: 12S of 2 to 3 cells, 43.2 V") and screen == example_after("llx")
}

test "the bottom face shows the cells' other ends" {
  screen = screen_after("clC\t")
  expect screen.contains("Bottom face") and screen.contains("(-)  >(+)")
  expect not screen.contains("Top face")
}

test "a wide screen shows both faces" {
  screen = screen_of(Layout.new(), "c", (120, 24))
  expect screen.contains(">(+)") and screen.contains(">(-)")
}

test "both faces need 100 columns" {
  (columns, has_both) = each((99, false), (100, true))
  screen = screen_of(example_as_it_comes(), "", (columns, 24))
  expect screen.contains("Top face") and screen.contains("Bottom face") == has_both
}

test "edits are undone and redone, and one that changes nothing isn't a step" {
  expect screen_after("clccu").contains("1 cell")
  expect screen_after("clcuuU").contains("1 cell")
  expect screen_after("clcuUu").contains("1 cell")
  expect screen_after("cuCU").contains("nothing to redo")
  expect screen_after("fu").contains("nothing to undo")
}

test "the board scrolls to follow the cursor, which stops at the edge" {
  expect screen_after("hkc").contains("  1 >(+)")
  screen = screen_after("l".repeat(40) + "j".repeat(30) + "c")
  expect screen.contains(">(+)") and screen.contains(" 31 ") and screen.contains(" 41 ")
}

// Each line of `picture` has to be on the screen, right below the one before it.
fn shows(screen: Str, picture: Str) -> Bool {
  (lines, wanted) = (screen.lines(), picture.lines())
  for top in 0..=lines.size - wanted.size {
    if List
        .filled_by(wanted.size, i => lines[top + i].contains(wanted[i]))
        .all(is_there => is_there) {
      return true
    }
  }

  false
}

test "the pen draws a plate, and a block becomes one" {
  expect shows(screen_after("vlljchhkpjplkvljp"), """
    ╭─?V──┬───────────╮
    │ (+) │ (+)   (+) │
    ╰──╮  ╰──╮ ?V     ╰──╮
       │ (+) │ (+)  >(+) │
       ╰─────┴───────────╯
    """)
}

test "the pen carries on a plate, and joins one that it runs into" {
  expect screen_after("ppllpp").contains("│  ·  │  ·  │> ·  │")
  expect screen_after("ppllpphhpll").contains("│  ·     ·   > ·  │")
}

test "any other edit lifts the pen" {
  expect screen_after("p").contains("The pen is down")
  expect screen_after("pcl").contains("│ (+) │> · ")
  expect not screen_after("p\tl").contains("?V")
}

test "erasing leaves the cell, and the plate on the other face" {
  expect screen_after("cpp\tppe").contains("  1 >(-)  ")
  expect screen_after("cpp\tppe\t").contains("│>(+) │")
}

test "each plate is labeled with its voltage, and the headline says what the pack is" {
  screen = screen_of(good_pack(), "\t")
  expect screen.contains("12 cells: 4S3P, 14.4 V (intended 4S3P)")
  expect shows(screen, """
    ╭─0V──┬───────────┬14.4V╮
    │>(-)◆│ (+)◆  (-) │ (+)◆│
    ╰──╮  ╰──╮7.2V    ╰──╮  ╰──╮
    """)
}

test "problems are listed, and n goes to each in turn" {
  screen = screen_of(good_pack(), "jllfkhh")
  expect screen.contains("1/2 Short") and screen.contains("2/2 Reversed cell: r2c3")
  expect screen.count("!") == 1 and screen_of(good_pack(), "jllfn").count("!") == 3
  expect screen_of(good_pack(), "jllfkhhnn").contains(">(-)!")
  expect screen_of(good_pack(), "jllfkhhnnf").contains("4S3P, 14.4 V")
  expect screen_of(good_pack(), "\te\tln").contains("Bottom face")
}

test "n goes to the first plate of each face that spans more than the table covers" {
  var drawn = row_of(20)
  drawn.set_spacing(SpacingTable.parse("60, 1"))
  if each(false, true) { drawn.flip_cells(drawn.cells.keys()) }

  top = screen_of(drawn, "\tllln")
  expect top.contains("1/2 Spacing: T1 to T10 is at 64.8 V, which is above the table's last row")
  expect top.contains("Top face") and top.contains("r1c1  T1:")

  bottom = screen_of(drawn, "nllln")
  expect bottom.contains("2/2 Spacing: B1 to B11 is at 72 V, which is above the table's last row")
  expect bottom.contains("Bottom face") and bottom.contains("r1c1  B1:")
}

test "the verdict follows each edit" {
  expect screen_of(good_pack(), "").contains("PASS")
    and screen_of(good_pack(), "fu").contains("PASS")
  expect screen_of(good_pack(), each("f", "x", "e", "llllc", "lpl", "vp")).contains("FAIL")
}

test "walls stand out where the voltage across them is high, and more if the gap is too narrow" {
  expect not screen_of(good_pack(), each("", "\t")).contains("━")

  var drawn = folded_pack()
  drawn.set_spacing(SpacingTable.parse("21.6, 1; 30, 1.5"))
  failing = screen_of(drawn, "\t")
  expect failing.contains("FAIL") and failing.contains("(-)!") and failing.contains("━")

  mended = screen_of(drawn, "\t+++-")
  expect mended.contains("PASS") and not mended.contains("!")
  expect mended.contains("r1c1  B1: 0 V, setback 1 mm")
  expect mended.contains("B1 to B4 is 1.5 mm at 28.8 V, which needs 1.5 mm")
}

test "a wall that's too close is doubled" {
  var drawn = good_pack()
  drawn.set_spacing(SpacingTable.parse("10, 2"))
  expect screen_of(drawn, "").contains("║")
}

test "= cuts a plate back as + does, and with no problem left, n stays where it is" {
  mended = example_after("n==")
  expect mended == example_after("n++")
  expect mended.contains("PASS") and mended.contains("r3c1  B1: 0 V, setback 1 mm")
  screen = example_after("n==n")
  expect screen.contains("r3c1  B1:") and screen.contains("There are no problems.")
}

test "a setback that's out of range is refused" {
  screen = screen_of(good_pack(), "--")
  expect screen.contains("Not changed: a setback has to be") and screen.contains("setback 0.25 mm")
  expect screen_after("+").contains("There's no plate here.")
}

test "t moves a plate's tap to the cursor" {
  screen = screen_of(good_pack(), "jlt")
  expect screen.contains(">(-)◆") and screen.contains("tap V1 at r2c2") and screen.count("◆") == 2
}

test "t says what it did, and a second t leaves the drawing as it was" {
  expect example_after("jlt").contains("T1's tap is fixed here.")
  screen = example_after("jltt")
  expect screen.contains("T1's tap is placed for you again.") and screen.contains("tap V1 at r1c1")
  expect not screen.contains("pack*")
}

test "the pen and t work on the face that's shown" {
  expect screen_after("\tpl").contains("r1c2  B1:")
  expect screen_of(good_pack(), "\tjlt").contains("tap V2 at r2c2")
  expect screen_of(good_pack(), "\tjlt\t").contains("tap V1 at r1c1")
}

test "g puts a lug on the metal at the cursor, or takes it off" {
  expect screen_of(good_pack(), each("g", "ggu", "guU")).contains(">[+]◆")
  expect not screen_of(good_pack(), each("gg", "gu", "g\t", "gep", "gvp")).contains("[")
  expect screen_after("pg").contains(">[·]")
  expect screen_after(each("cg", "cvlg")).contains("There's no plate here.")
}

test "with a block marked, g puts a lug on all of this face's metal there, as one step" {
  expect screen_of(good_pack(), "gvjlllllg").count("[") == 8
  expect screen_of(good_pack(), each("gvjlllllgu", "gvg")).count("[") == 1
  expect screen_of(good_pack(), "vjlllllg\t").count("[") == 0
}

test "the plate at the cursor has its own voltage, or none in a short" {
  expect screen_of(good_pack(), "ll").contains("r1c3  T2: 10.8 V,")
  expect screen_of(good_pack(), "llf").contains("r1c3  T2: no voltage,")
}

const clear_field = "\x15"

test "the settings change what's intended, as one step that can be undone" {
  typed = "s{clear_field}2\t{clear_field}6\t{clear_field}3.65\r"
  screen = screen_of(good_pack(), typed)
  expect screen.contains("FAIL") and screen.contains("4S3P, 14.6 V (intended 2S6P)")
  expect screen_of(good_pack(), typed + "u").contains("PASS")
}

test "the setback in the settings goes to new plates only" {
  typed = "s\t\t\t\t{clear_field}1.25\r"
  expect screen_of(good_pack(), typed).contains("setback 0.5 mm")
  expect screen_of(good_pack(), typed + "llllp").contains("setback 1.25 mm")
}

test "the spacing table is typed in the settings" {
  screen = screen_of(good_pack(), "s\t\t\t\t\t{clear_field}5, 1; 10, 1.2\r")
  expect screen.contains("1 mm at 7.2 V, which needs 1.2 mm")
}

test "a setting that's refused changes nothing, and says why" {
  (typed, reason) = each(
    ("0", "Groups in series has to be a whole number"),
    ("5\t\t{clear_field}3.625", "Nominal cell voltage has to be"),
    ("5\t\t\t\t{clear_field}6", "a quarter of the pitch (5.5 mm)"),
    ("5\t\t\t\t\t; 5, 9", "each row needs a higher voltage"),
  )
  screen = screen_of(good_pack(), "s{clear_field}{typed}\r")
  expect screen.contains(reason) and screen.contains("PASS") and screen.contains("Settings")
}

fn set_current(peak: Str, rating: Str) -> Text {
  "s\t\t\t\t\t\t{clear_field}{peak}\t{clear_field}{rating}\r"
}

test "a peak current and a rating are refused alone, or out of range" {
  (peak, rating, reason) = each(
    ("60", "", "have to be both given, or both blank."),
    (" ", "5", "have to be both given, or both blank."),
    ("60", "0", "Plate rating has to be amperes per millimeter, from 0.01 to 9999.99."),
    ("10000", "5", "Peak current has to be amperes, from 0.01 to 9999.99."),
    ("60.001", "5", "Peak current has to be"),
    ("x", "x", "Peak current has to be"),
  )
  screen = screen_of(good_pack(), set_current(peak, rating))
  expect screen.contains(reason) and screen.contains("PASS") and screen.contains("Esc cancel")
  expect not screen.contains("pack*")
}

test "a peak current and a rating are set together, and cleared together" {
  typed = set_current("9999.99", "0.01")
  expect screen_of(good_pack(), typed).contains("pack*")
  expect not screen_of(good_pack(), typed + each(Text("u"), set_current("", ""))).contains("pack*")
}

test "n goes to a terminal with no lug, to a stray lug and to a neck, each on its face" {
  typed = set_current("60", "5")
  expect screen_of(example_module(), typed + "nn").contains("r4c1  B5:")
  screen = screen_of(example_module(), typed + "nnn")
  expect screen.contains("3/3 Current: B4 carries 60 A through 11.54 mm, which needs 12 mm")
  expect screen.contains("Bottom face") and screen.contains("r3c6  B4:")

  stray = screen_of(bolted_module(57.7), "jlllg\thhn")
  expect stray.contains("1/1 Current: T2 has a lug, but isn't a terminal")
  expect stray.contains("r2c4  T2:") and stray.contains(">[-]!")
  expect screen_of(bolted_module(57.7), "llgu").contains("PASS")
}

test "the screen gives the neck of the plate at the cursor" {
  (typed, line) = each(
    ("", "Neck at r1c1: 57.7 A through 49.38 mm, which needs 11.54 mm"),
    ("\tlllll", "Neck at r3c6: 57.7 A through 11.54 mm, which needs 11.54 mm"),
    ("\tvjjg", "Neck: none"),
    ("\tjg", "Neck: not judged until B1 has a lug"),
    ("llllll", "Neck: no plate"),
    ("f", "Current isn't judged until there's one chain, with groups of the intended size."),
  )
  screen = screen_of(bolted_module(57.7), typed)
  expect screen.contains(line) and screen.contains("q quit")
  expect not screen_of(example_module(), typed).contains("Neck")
}

test "a neck is marked on its own face, and only if it fails" {
  expect shows(screen_of(bolted_module(60), "\t"), """
    │ (+)!│
    ╮╌╌╰──╮
    │ (-)!│
    """)
  expect screen_of(bolted_module(300), "").contains("(+)!╎ (-)!")
  for screen in [screen_of(bolted_module(60), ""), screen_of(bolted_module(57.7), "\t")] {
    expect not screen.contains("╌") and not screen.contains("!")
  }
}

test "the help and the settings fit on the smallest screen, even with a long table" {
  help = screen_of(rated(good_pack(), 60), "?")
  expect help.contains("Arrows") and help.contains("too narrow for its current")
  settings = screen_after("s\t\t\t\t\t{"1, 1; ".repeat(60)}\t60\r")
  expect ["Groups in series", "or both blank.", "Esc cancel"].all(part => settings.contains(part))
}

test "keys don't reach the board through a dialog" {
  expect screen_of(good_pack(), each("sx", "?x")).contains("12 cells")
  expect screen_after("?").contains("Erase metal") and screen_after("?").contains("too close")
  expect not screen_after("??").contains("Erase metal")
}

test "the report is of the drawing as it is now, and scrolls" {
  expect screen_of(good_pack(), "r").contains("Result:     PASS")
  expect screen_of(good_pack(), "rrfr").contains("Result:    FAIL")
  expect screen_of(good_pack(), "r\x1b[F").contains("Voltages are nominal")
}

test "a label doesn't hide a wall that's too close" {
  var drawn = folded_pack()
  drawn.set_spacing(SpacingTable.parse("21.6, 1; 30, 1.5"))
  expect shows(screen_of(drawn, "\t"), """
    ╭─0V──┬7.2V───────┬14.4V╮
    │>(-)!│ (+)◆  (-) │ (+)◆│
    ╰──┬══┴━━┬━━━━━━━━┴──╮  ╰──╮
    2   │ (+)!│ (-)◆  (+) │ (-) │
       ╰28.8V┴21.6V──────┴─────╯
    """)
}

const any_key = "hjkl7913\tvcCfxppe+-tgnuUsr?q\r\x1b5"

type Columns = Int where 1 <= it <= 130
type Rows = Int where 1 <= it <= 30

test "any keys on any screen leave a drawing that can be saved, and undone" (
  choices: List<u8>,
  columns: Columns,
  rows: Rows,
) {
  var state = App.new(good_pack(), "pack"), session = ui.Session.new((columns, rows))
  for choice in choices.first_items(40) {
    at = choice % any_key.size
    session.send_keys(any_key[at..at + 1])
    _ = session.render((edit provider) => with ui.View = edit provider { show(edit state) })
    expect state.is_modified == (state.layout() != good_pack())
  }

  expect layout_file.decode(layout_file.encode(state.layout())) == state.layout()
  for _ in 0..40 { state.act(:undo) }
  expect state.layout() == good_pack() and state.review.passes
}
