import ./design { Design }
import ./layout { PlateId }
import ./sketch { example_as_it_comes, folded_pack, problems_of, review_of, row_of, sketch }
import ./spacing_table { SpacingTable }

fn problems_with(take drawn: Layout, rules: Str) -> List<Text> {
  drawn.set_spacing(SpacingTable.parse(rules))
  problems_of(drawn)
}

test "only the plates with the high voltage between them need the wide gap" {
  expect problems_with(folded_pack(), "21.6, 1; 30, 2")
    == ["Spacing: B1 to B4 is 1 mm at 28.8 V, which needs 2 mm"]
}

test "plates that are both high, but near each other's voltage, need no more room" {
  var drawn = sketch("+-+-+-+-", "aabbccdd", "abbccdde")
  drawn.set_design(Design { series: 8, parallel: 1 })
  expect problems_with(drawn, "7.2, 1; 30, 5").is_empty()
  expect problems_with(drawn, "7.19, 1; 30, 5").size == 7
}

test "a gap of exactly the table's width passes, and a hundredth less doesn't" {
  var drawn = folded_pack()
  drawn.set_setback(PlateId { side: :bottom, index: 0 }, 1.5)
  expect problems_with(drawn, "21.6, 1; 30, 2").is_empty()
  expect problems_with(drawn, "21.6, 1; 30, 2.01").size == 1
}

test "neighbors above the table's last row fail, however wide the gap" {
  expect problems_with(folded_pack(), "21.6, 0")
    == ["Spacing: B1 to B4 is 1 mm at 28.8 V, which is above the table's last row"]
}

test "a face that spans more than the table covers fails, however far apart its plates are" {
  expect problems_with(row_of(20), "60, 1") == [
    "Spacing: T1 to T10 is at 64.8 V, which is above the table's last row",
    "Spacing: B1 to B11 is at 72 V, which is above the table's last row",
  ]
}

test "a face that spans exactly the table's last row is covered, and a hundredth more isn't" {
  expect problems_with(row_of(20), each("64.8, 1", "71.99, 1"))
    == ["Spacing: B1 to B11 is at 72 V, which is above the table's last row"]
  expect problems_with(row_of(20), "72, 1").is_empty()
}

test "a pack that's above the table passes if neither face is" {
  expect problems_with(row_of(17), "60, 1").is_empty()
  expect problems_with(row_of(1), "0, 1").is_empty()
}

test "the plate with the lower number is named first, even if its voltage is the higher" {
  var drawn = row_of(20)
  drawn.flip_cells(drawn.cells.keys())
  expect problems_with(drawn, "60, 1") == problems_with(row_of(20), "60, 1")
}

test "a face's lowest and highest plates go by voltage, and not by where they're drawn" {
  var drawn = sketch("+-+-+-/-....+", "aabbcc/d....e", "abbccd/a....d")
  drawn.set_design(Design { series: 8, parallel: 1 })
  expect problems_with(drawn, "21.6, 1")
    == ["Spacing: T4 to T5 is at 28.8 V, which is above the table's last row"]
}

test "a face is held to the table once there's a single chain, whatever else is wrong" {
  var drawn = row_of(20)
  drawn.set_design(Design { series: 4, parallel: 1 })
  expect problems_with(drawn, "60, 1")[1..] == problems_with(row_of(20), "60, 1")

  drawn.flip_cells(drawn.cells.keys()[..1])
  expect not problems_with(drawn, "60, 1").any(each => each.starts_with("Spacing"))
}

test "a face's lowest and highest plates are listed only once if they're neighbors" {
  expect problems_with(example_as_it_comes(), "15, 0.5; 30, 1") == [
    "Spacing: B1 to B5 is 1 mm at 43.2 V, which is above the table's last row",
    "Spacing: T1 to T4 is 1 mm at 36 V, which is above the table's last row",
    "Spacing: B2 to B5 is 1 mm at 36 V, which is above the table's last row",
    "Spacing: B1 to B6 is 13.7 mm at 36 V, which is above the table's last row",
  ]
}

test "plates that don't adjoin are checked too" {
  var drawn = sketch("+...-", "aaaaa", "a...b")
  drawn.set_design(Design { series: 2, parallel: 1 })
  expect problems_with(drawn, "10, 67").is_empty()
  expect problems_with(drawn, "10, 67.01")
    == ["Spacing: B1 to B2 is 67 mm at 7.2 V, which needs 67.01 mm"]
}

test "nothing passes without a table" {
  expect problems_with(each(folded_pack(), row_of(20)), "")
    == ["Spacing: there's no spacing table, so no gap has been checked"]
}

test "there's no voltage between separate parts, though each has its own labels" {
  found = review_of(sketch("++", "ab", "ab"))
  expect found.clearances.size == 2 and not found.passes
  expect found.clearances.all(each => each.volts is none and each.outcome is :unjudged)
}
