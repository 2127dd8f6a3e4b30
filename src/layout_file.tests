import ./sketch { Doodle, Patch, sketch }

const small_file = """
  \{
    "series": 4,
    "parallel": 3,
    "cell_volts": 3.60,
    "pitch_mm": 22.00,
    "new_plate_setback_mm": 0.50,
    "spacing_table": "1000, 1",
    "cells": [
      "+.-",
      "",
      ".+"
    ],
    "top_plates": [
      \{
        "spots": "r1c1 r1c2",
        "setback_mm": 0.50,
        "tap": "r1c2"
      },
      \{
        "spots": "r1c3",
        "setback_mm": 0.75
      }
    ],
    "bottom_plates": []
  }

  """

test "the file's format" {
  var drawn = sketch("+.-//.+", "aab", "")
  drawn.toggle_tap(:top, Spot { row: 1, column: 2 })
  drawn.set_setback(layout.PlateId { side: :top, index: 1 }, 0.75)
  expect encode(drawn) == small_file and decode(small_file) == drawn
}

test "a file has the peak current and the rating only if they're set" {
  expect decode(small_file).design.duty is none
  added = "\"peak_amperes\": 57.70,\n  \"plate_amperes_per_mm\": 5.00,\n  \"cells\""
  file = small_file.replace(`"cells"`, added)
  expect decode(file).design.duty == Duty { peak: 57.7, rating: 5 } and encode(decode(file)) == file
}

test "a plate's lugs are read in any order, and written in reading order" {
  drawn = decode(small_file.replace(`"tap": "r1c2"`, `"lugs": "r1c2 r1c1"`))
  expect encode(drawn) == small_file.replace(`"tap": "r1c2"`, `"lugs": "r1c1 r1c2"`)
}

test "a damaged file is refused, with the reason" {
  (good, bad, reason) = each(
    (`"series": 4,`, "", "series"),
    (`"series": 4`, `"series": 0`, "series"),
    (`"series": 4`, `"series": 4, "serie": 5`, "serie"),
    ("3.60", "3.605", "cell_volts"),
    ("0.75", "0", "setback_mm"),
    ("0.75", "5.75", "a quarter of the pitch"),
    ("1000, 1", "1000", "spacing row"),
    (`"series": 4`, `"series": 4, "peak_amperes": 60`, "both given"),
    (`"series": 4`, `"series": 4, "plate_amperes_per_mm": 5`, "both given"),
    (`"series": 4`, `"series": 4, "peak_amperes": 60, "plate_amperes_per_mm": 0`, "per_mm"),
    ("+.-", "+x-", "row 1 of the cells"),
    ("r1c3", "r1c2", "r1c2 is covered twice on the top face"),
    ("r1c3", "r1c3 r1c5", "the top plate at r1c3 isn't one piece"),
    ("r1c3", "", "a top plate has no spots"),
    ("r1c3", "r1c1000", "isn't a spot"),
    (`"tap": "r1c2"`, `"tap": "r1c3"`, "the tap at r1c3 isn't on its plate"),
    (`"tap": "r1c2"`, `"lugs": "r1c1 r1c3"`, "the lug at r1c3 isn't on its plate"),
    (`"tap": "r1c2"`, `"lugs": "here"`, "isn't a spot"),
  )
  _ = decode(small_file.replace(good, bad)) catch e {
    expect e.reason.contains(reason)
    return
  }

  expect false
}

test "a cell beyond the grid is refused" {
  expect decode(small_file.replace("+.-", "+".repeat(1000))) fails Invalid { .. }
}

type Step =
  | cells(Patch<5>, Orientation)
  | plate(Patch<5>, Side)
  | erase(Patch<5>, Side)
  | tap(Patch<5>, Side)
  | lugs(Patch<5>, Side, Bool)

test "any drawing comes back the same" (chosen: Design, rules: SpacingTable, steps: List<Step>) {
  var drawn = Layout.new()
  drawn.set_design(chosen) catch _ {}  // The default design stays if this one is refused.
  drawn.set_spacing(rules)
  for step in steps.first_items(20) {
    match step {
      :cells(patch, orientation) => drawn.place_cells(patch.spots(), orientation)
      :plate(patch, side) => drawn.lay_plate(side, patch.spots())
      :erase(patch, side) => drawn.erase_metal(side, patch.spots())
      :tap(patch, side) => drawn.toggle_tap(side, patch.spots()[0])
      :lugs(patch, side, is_on) => drawn.set_lugs(side, patch.spots(), is_on)
    }
  }

  expect decode(encode(drawn)) == drawn
}

test "plates of any shape come back, each with its own setback" (doodle: Doodle) {
  expect decode(encode(doodle.layout())) == doodle.layout()
}
