import ./layout { Layout }
import ./sketch { folded_pack, good_pack, sketch }
import ./spacing_table { SpacingTable }

fn picture(drawn: Layout, side: Side) -> Text { svg(Review.of(Frozen.of(drawn)), side, "a<b") }

// The text between the tags of each label, from left to right.
fn labels(source: Str, wanted: fn(Str) -> Bool) -> List<Text> {
  var found = List<(F64, Text)>()
  for line in source.lines() {
    rest = line.strip_prefix(`<text x="`) else continue
    words = (rest.cut('>').1 else "").trim_suffix("</text>")
    if wanted(words) {
      found.push((rest.cut('"').0.to_float() else panic("x is a number"), words))
    }
  }

  found.sorted_by(each => each.0).map(each => each.1)
}

test "each face has every cell, its own plates and taps, the count and the verdict" {
  (top, bottom) = (picture(good_pack(), :top), picture(good_pack(), :bottom))
  for source in [top, bottom] {
    expect source.count("<circle") == 12 and source.contains("a&lt;b")
    expect source.contains("PASS: 12 cells (6 upright, 6 flipped), 4S3P, 14.4 V")
  }

  expect top.count("<path") == 2 and bottom.count("<path") == 3
  expect labels(top, words => words.starts_with("T")) == ["T1 3.6 V", "T2 10.8 V"]
  expect labels(top, words => words.starts_with("◆")) == ["◆ V1", "◆ V3"]
}

test "the bottom face is mirrored, and shows the other ends" {
  expect labels(picture(good_pack(), :bottom), words => words.starts_with("B"))
    == ["B3 14.4 V", "B2 7.2 V", "B1 0 V"]

  drawn = sketch("++-", "", "")
  expect labels(picture(drawn, :top), words => words == "+" or words == "−") == ["+", "+", "−"]
  expect labels(picture(drawn, :bottom), words => words == "+" or words == "−") == ["+", "−", "−"]
}

test "a gap that fails is marked on its own face, and both faces say FAIL" {
  var drawn = folded_pack()
  drawn.set_spacing(SpacingTable.parse("21.6, 1; 30, 2"))
  (top, bottom) = (picture(drawn, :top), picture(drawn, :bottom))
  expect top.count("<line") == 0 and bottom.count("<line") == 1
  expect top.contains("FAIL") and bottom.contains("FAIL")
}
