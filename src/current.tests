import ./design { Design }
import ./layout_file
import ./sketch { at, bolted_module, example_module, problems_of, rated, review_of, sketch }

fn necks_of(drawn: Layout) -> List<Text> {
  loads = review_of(drawn).loads else panic("current isn't judged")
  loads.necks.map(neck => "{neck.plate}: {neck}, at {grid.names(neck.spots())}")
}

test "with the settings blank, a lug makes no difference" {
  var drawn = example_module()
  drawn.set_lugs(:top, [at("r1c3")], each(false, true))
  expect problems_of(drawn) == []
}

test "terminals need lugs, and the fold is too narrow" {
  drawn = rated(example_module(), 60)
  expect problems_of(drawn) == [
    "Current: B1 is a terminal, and has no lug",
    "Current: B5 is a terminal, and has no lug",
    "Current: B4 carries 60 A through 11.54 mm, which needs 12 mm",
  ]
  expect necks_of(drawn)[0].ends_with("at r3c6 r4c6") and necks_of(drawn).size == 11
  expect necks_of(drawn).any(neck => neck.starts_with("T1: 60 A through 49.38 mm"))
}

test "exactly the width that's needed is enough" {
  expect problems_of(bolted_module(57.7)) == []
  expect problems_of(bolted_module(57.71))
    == ["Current: B4 carries 57.71 A through 11.54 mm, which needs 11.55 mm"]
}

fn widened_module(peak: design.PeakCurrent) -> Layout {
  var drawn = bolted_module(peak)
  drawn.extend_plate(:bottom, at("r3c6"), at("r3c7"))
  drawn
}

test "metal with no cell widens the fold, and the neck moves on" {
  expect problems_of(widened_module(60)) == []
  expect problems_of(widened_module(90))
    == ["Current: B4 carries 60 A through 11.54 mm, which needs 12 mm"]
  expect necks_of(widened_module(90))[0].ends_with("at r4c6 r5c6")
}

test "a terminal's neck depends on its lugs and its setback" {
  var drawn = widened_module(81)
  drawn.set_lugs(:bottom, [at("r2c1")], false)
  drawn.set_lugs(:bottom, [at("r1c1")], true)
  expect problems_of(drawn) == ["Current: B1 carries 54 A through 10.54 mm, which needs 10.8 mm"]

  if each(true, false) {
    drawn.set_lugs(:bottom, [at("r3c1")], true)
    expect necks_of(drawn).any(neck => neck.starts_with("B1: 27 A through 21.08 mm"))
  } else {
    for index in [0, 4] { drawn.set_setback(PlateId { side: :bottom, index }, 0.75) }
  }

  expect problems_of(drawn) == []
}

test "a lug that isn't on a terminal is a problem, and changes no neck" {
  var drawn = bolted_module(57.7)
  drawn.set_lugs(:top, [at("r1c3")], true)
  expect problems_of(drawn) == ["Current: T2 has a lug, but isn't a terminal"]
  expect necks_of(drawn) == necks_of(bolted_module(57.7))
}

test "a saved module comes back and passes, and current isn't judged in a short" {
  var drawn = layout_file.decode(layout_file.encode(bolted_module(57.7)))
  expect drawn == bolted_module(57.7) and problems_of(drawn) == []
  drawn = rated(drawn, each<design.PeakCurrent>(57.7, 900))
  drawn.flip_cells([at("r1c1")])
  expect problems_of(drawn)[0].starts_with("Short")
  expect not problems_of(drawn).any(each => each.starts_with("Current"))
}

test "a ring carries current both ways round, until it's cut" {
  var drawn = sketch("/+.-", ".aa/a.a/.aa", "/a.b")
  drawn.set_spacing(example_module().spacing)
  drawn.set_design(Design { series: 2, parallel: 1, duty: Duty { peak: 100, rating: 5 } })
  drawn.set_lugs(:bottom, [at("r2c1"), at("r2c3")], true)
  expect problems_of(drawn) == []
  expect necks_of(drawn) is [neck] and neck.starts_with("T1: 100 A through 23.08 mm")

  drawn.erase_metal(:top, [at("r1c2")])
  expect problems_of(drawn) == ["Current: T1 carries 100 A through 11.54 mm, which needs 20 mm"]
}

test "current isn't judged while a group has the wrong size" {
  var drawn = rated(example_module(), 60)
  drawn.remove_cells([at("r1c1")])
  expect problems_of(drawn) == ["Group size: 2 cells between B1 and T1, instead of 3"]
}

test "current is judged whatever else is wrong, and its problems come last" {
  var drawn = bolted_module(60)
  drawn.set_design(Design { ..drawn.design, series: 13 })
  drawn.set_setback(PlateId { side: :bottom, index: 0 }, 0.5)
  drawn.place_cells([at("r9c1")], :upright)
  drawn.lay_plate(:top, [at("r9c9")])
  drawn.set_lugs(:top, [at("r9c9")], true)
  expect problems_of(drawn).map(each => each.first_bytes(11))
    == ["Unconnected", "Stray plate", "Chain lengt", "Spacing: B1", "Current: T7", "Current: B4"]
}

test "amperes are rounded up, and the needed width comes from the exact current" {
  var drawn = widened_module(100)
  drawn.set_design(Design { ..drawn.design, duty: Duty { peak: 100, rating: 0.01 } })
  expect necks_of(drawn)[0].starts_with("B4: 66.67 A through 11.54 mm, which needs 6666.67 mm")
}
