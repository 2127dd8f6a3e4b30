// What the engineer has drawn.
import ./grid { Spot }

pub table Side | title: Str {
  top          | "Top"
  bottom       | "Bottom"
}

pub fn Side.other(self) -> Side {
  if self is :top { :bottom } else { :top }
}

// Which face a cell's positive end is on.
pub table Orientation | positive_side: Side {
  upright             | :top
  flipped             | :bottom
}

pub fn Orientation.opposite(self) -> Orientation {
  if self is :upright { :flipped } else { :upright }
}

pub type Layout { pub readonly cells: Map<Spot, Orientation> = Map() }

pub fn Layout.new() -> Layout { Layout {} }

pub fn Layout.place_cells(edit self, spots: [Spot], orientation: Orientation) {
  for spot in spots { @cells[spot] = orientation }
}

pub fn Layout.flip_cells(edit self, spots: [Spot]) {
  for spot in spots {
    if @cells.get(spot) is some(orientation) { @cells[spot] = orientation.opposite() }
  }
}

pub fn Layout.remove_cells(edit self, spots: [Spot]) {
  for spot in spots { _ = @cells.swap_remove(spot) }
}

// The last row and the last column that have anything in them.
pub fn Layout.extent(self) -> Spot {
  var corner = Spot { row: 1, column: 1 }
  for spot, _ in @cells {
    corner = Spot { row: max(corner.row, spot.row), column: max(corner.column, spot.column) }
  }

  corner
}
