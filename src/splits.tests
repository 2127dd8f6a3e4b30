import ./grid { Spot }
import ./layout { PlateId }
import ./sketch { sketch }

// The shares and the width of the top plate's worst split. It's a terminal if it has lugs, which
// are in these columns of the first row.
fn worst_of(cells: Str, plate: Str, lugs: [grid.Coordinate] = []) -> Text {
  var drawn = sketch(cells, plate, plate)
  drawn.set_lugs(:top, lugs.map(column => Spot { row: 1, column }), true)
  metal = Mesh.of(drawn, PlateId { side: :top, index: 0 }, not lugs.is_empty())
  most_loaded(metal).map(split => "{split.shares} through {split.width}") else "none"
}

test "the worst split of a strip is where the most has been fed in and not yet drawn" {
  expect worst_of(each("+-++--", "-+--++"), "aaaaaa") == "2 through 11.54"
}

test "both ways round a ring carry the current" {
  expect worst_of("/+.-", ".aa/a.a/.aa") == "1 through 23.08"
}

test "a thin arm with one cell may or may not be worse than the split that has all the current" {
  expect worst_of("+..-/..+/...-", "aaaa/..aa/..aa") == "1 through 11.54"
  expect worst_of("+.+-/.../...-", "aaaa/..aa/..aa") == "2 through 21.00"
}

test "a terminal's current goes to whichever lugs it can reach most easily" {
  cells = each("+++++", "-----")
  expect worst_of(cells, "aaaaa", [1]) == "4 through 11.54"
  expect worst_of(cells, "aaaaa", [2]) == "3 through 11.54"
  expect worst_of(cells, "aaaaa", [1, 5]) == "3 through 23.08"
}

test "there's no split with current if there are no cells, or each has a lug" {
  expect worst_of("", "aaa") == "none" and worst_of("+.+", "aaa", [1, 3]) == "none"
}
