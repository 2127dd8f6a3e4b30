import ./sketch { good_pack, review_of, sketch }

fn taps_of(drawn: Layout) -> Text {
  review_of(drawn).taps.map(tap => "{tap.name()} {tap.plate} {tap.spot}").join(", ")
}

test "each plate of the chain gets a tap, numbered from the negative terminal" {
  expect taps_of(good_pack()) == "V0 B1 r1c1, V1 T1 r1c1, V2 B2 r1c2, V3 T2 r1c3, V4 B3 r1c4"
}

test "a tap goes toward the nearer of the first and last rows" {
  expect taps_of(sketch("+/+/-/-", "a/a/a/a", "a/a/b/b")) == "V0 B1 r1c1, V1 T1 r1c1, V2 B2 r4c1"
}

test "the first row is the module's, and not the grid's" {
  drawn = sketch("////+/+/-/-", "////a/a/a/a", "////a/a/b/b")
  expect taps_of(drawn) == "V0 B1 r5c1, V1 T1 r5c1, V2 B2 r8c1"
}

test "there are no taps without a chain" { expect taps_of(sketch("+-", "aa", "aa")) == "" }

test "a chosen tap stays until it's chosen again, or its metal is erased" {
  var drawn = good_pack()
  spot = Spot { row: 3, column: 2 }
  drawn.toggle_tap(:top, spot)
  drawn.erase_metal(:top, [Spot { row: 1, column: 1 }])
  expect taps_of(drawn).contains("V1 T1 r3c2")

  if each(true, false) { drawn.toggle_tap(:top, spot) } else { drawn.erase_metal(:top, [spot]) }
  expect taps_of(drawn).contains("V1 T1 r1c2") and drawn.top.plates[0].tap is none
}

type Few = Int where 1 <= it <= 6
type Margin = Int where 0 <= it <= 900

// A chain that runs down one column, with empty rows above it and empty columns to its left.
fn column_pack(series: Few, parallel: Few, above: Margin, left: Margin) -> Layout {
  var cells = "/".repeat(above), top = "/".repeat(above), bottom = "/".repeat(above)
  indent = ".".repeat(left)
  for group in 0..series {
    end = if group % 2 == 0 { "+" } else { "-" }
    cells.add("{indent}{end}/".repeat(parallel))
    top.add("{indent}{group / 2}/".repeat(parallel))
    bottom.add("{indent}{(group + 1) / 2}/".repeat(parallel))
  }

  sketch(cells, top, bottom)
}

test "wherever a module is drawn, no tap could have a shorter lead to its edge" (
  series: Few,
  parallel: Few,
  above: Margin,
  left: Margin,
) {
  drawn = column_pack(series, parallel, above, left)
  (first, last) = (above + 1, above + series * parallel)
  placed = review_of(drawn).taps
  expect placed.size == series + 1
  for tap in placed {
    lead = min(tap.spot.row - first, last - tap.spot.row)
    expect drawn.plate(tap.plate).spots.all(spot => first + lead <= spot.row <= last - lead)
  }
}
