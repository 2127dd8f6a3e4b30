import ./sketch { good_pack, sketch }

fn levels_of(drawn: Layout) -> Text {
  circuit = Circuit.of(drawn)
  drawn.plate_ids()
    .map(id => if circuit.level(id) is some(level) { "{id}={level}" } else { "{id}=?" })
    .join(" ")
}

fn chain_of(drawn: Layout) -> Text? { "{try Circuit.of(drawn).chain()}" }

test "columns that alternate make a chain of parallel groups" {
  expect levels_of(good_pack()) == "T1=1 T2=3 B1=0 B2=2 B3=4"
  expect chain_of(good_pack()) == "[B1, T1, B2, T2, B3]"
  expect Circuit.of(good_pack()).islands[0].groups.map(group => group.spots.size) == [3, 3, 3, 3]
}

test "the negative terminal is wherever the cells put it" {
  expect chain_of(sketch("-+", "aa", "ab")) == "[B2, T1, B1]"
}

test "separate parts each count from their own lowest plate" {
  drawn = sketch("+.-", "a.b", "a.b")
  expect levels_of(drawn) == "T1=1 T2=0 B1=0 B2=1" and chain_of(drawn) is none
}

test "a short leaves its own part without voltages" {
  expect levels_of(sketch("+-.+", "aa.b", "aa.b")) == "T1=? T2=1 B1=? B2=0"
}

test "a short's loop is traced through its plates" {
  ring = Circuit.of(sketch("+-/-+", "aa/bb", "ab/ab"))
  expect ring.islands[0].potential is :short(plates)
    and plates.size == 4
    and Set.of(plates).size == 4
}

test "a plate that no cell joins to another has no voltage" {
  expect levels_of(sketch("+.", "ab", "")) == "T1=? T2=?"
}

test "two strings between the same terminals have voltages, but aren't one chain" {
  drawn = sketch("+-/+-", "aa/bb", "ab/ab")
  expect levels_of(drawn) == "T1=1 T2=1 B1=0 B2=2" and chain_of(drawn) is none
}
