// Something that stops a drawing from passing.
import ./grid { Spot }
import ./layout { Side }

// Problems are listed by `rank`. A drawing that's half done is full of them, so only some kinds are
// always flagged on the board with a `!`. The rest get one when the user goes to them.
pub table Kind     | title: Str         | rank: Int | is_always_flagged: Bool {
  short            | "Short"            | 1         | false
  // No cell of this short is called reversed, so nothing else would flag it.
  overfull_short   | "Short"            | 1         | true
  reversed_cell    | "Reversed cell"    | 2         | true
  unconnected_cell | "Unconnected cell" | 3         | false
  branch           | "Branch"           | 4         | false
  separate_part    | "Separate part"    | 5         | false
  stray_plate      | "Stray plate"      | 6         | false
  group_size       | "Group size"       | 7         | false
  chain_length     | "Chain length"     | 8         | false
  spacing          | "Spacing"          | 9         | true
  current          | "Current"          | 10        | true
}

// `spots` is where to look. `side` is none if the problem isn't on just one face.
pub data Problem { kind: Kind, detail: Text, spots: List<Spot> = [], side: Side? = none }

pub Problem is Shown {
  fn text(self) -> Text { "{@kind.title}: {@detail}" }
}
