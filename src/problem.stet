// Something that stops a drawing from passing.
import ./grid { Spot }
import ./layout { Side }

// Problems are listed in this order.
pub table Kind     | title: Str {
  short            | "Short"
  reversed_cell    | "Reversed cell"
  unconnected_cell | "Unconnected cell"
  branch           | "Branch"
  separate_part    | "Separate part"
  stray_plate      | "Stray plate"
  group_size       | "Group size"
  chain_length     | "Chain length"
  spacing          | "Spacing"
  current          | "Current"
}

// `spots` is where to look. `side` is none if the problem isn't on just one face.
pub data Problem {
  kind: Kind,
  detail: Text,
  spots: List<Spot> = [],
  side: Side? = none,
  is_overfull_short: Bool = false,
}

pub Problem is Shown {
  fn text(self) -> Text { "{@kind.title}: {@detail}" }
}
