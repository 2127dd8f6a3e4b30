// The numbers that the engineer chooses for a module.

pub type Volts = Decimal(2)
pub type Millimeters = Decimal(2)
pub type Amperes = Decimal(2)
pub type CellVolts = Volts where 0.01 <= it <= 99.99
pub type Pitch = Millimeters where 5 <= it <= 200

// This is never zero, so plates that lie side by side never touch.
pub type Setback = Millimeters where 0.05 <= it <= 50
pub type Count = Int where 1 <= it <= 999_999

pub type PeakCurrent = Amperes where 0.01 <= it <= 9999.99

// What each millimeter of a plate's width can carry.
pub type Rating = Amperes where 0.01 <= it <= 9999.99

// What the plates' current is judged by. `peak` is the whole module's.
pub data Duty { peak: PeakCurrent, rating: Rating }

pub data Design {
  // The intended number of groups in the chain, and of cells in each group.
  series: Count = 4,
  parallel: Count = 3,
  cell_volts: CellVolts = 3.6,
  // The distance between the centers of neighboring cells.
  pitch: Pitch = 22,
  // How far a new plate's edge is cut back from the halfway line between two cells.
  setback: Setback = 0.5,
  // Without this, current isn't checked.
  duty: Duty? = none,
}

pub data HalfDuty {}

pub HalfDuty is Shown {
  fn text(self) -> Text {
    "Peak current and Plate rating have to be both given, or both blank"
  }
}

pub fn Duty.of(peak: PeakCurrent?, rating: Rating?) -> Duty? {
  if (peak is none) != (rating is none) { fail HalfDuty {} }
  Duty { peak: try peak, rating: try rating }
}

// A plate that's cut back by much more than a quarter of the pitch would fall apart between two
// spots.
pub fn Design.widest_setback(self) -> Millimeters { @pitch.div(4, :floor) }

// The nominal voltage across this many cells in a chain.
pub fn Design.volts_across(self, cells: Int) -> Volts { @cell_volts * cells }

pub fn Design.goal(self) -> Text { "{@series}S{@parallel}P" }

pub fn format_volts(volts: Volts) -> Text { "{volts.text().without_trailing_zeros()} V" }

pub fn format_length(length: Millimeters) -> Text { "{length.text().without_trailing_zeros()} mm" }

pub fn format_amperes(amperes: Amperes) -> Text { "{amperes.text().without_trailing_zeros()} A" }
