fn coverage(bits: u8) -> Coverage { List.filled_by(8, item => (bits >> item) & 1 == 1) }

fn union(sets: [u8], chosen: [Size]) -> u8 {
  var all: u8 = 0
  for i in chosen { all |= sets[i] }
  all
}

test "the largest option is left out when two smaller ones do better" {
  sets: List<u8> = [0b011_011, 0b000_111, 0b111_000]
  expect fewest(sets.map(coverage)).chosen.sorted() == [1, 2]
}

test "nothing is chosen if there's nothing to cover" {
  expect fewest([]).chosen == []
  expect fewest([coverage(0)]).chosen == []
}

test "it needs no more options than trying every combination does" (pairs: [(u8, u8); 9]) {
  sets = pairs.map(pair => pair.0 & pair.1)
  indexes: List<Size> = [0, 1, 2, 3, 4, 5, 6, 7, 8]
  everything = union(sets, indexes)
  var least = 9
  for combination in 0..512 {
    picked = indexes.filter(i => (combination >> i) & 1 == 1)
    if union(sets, picked) == everything { least = min(least, picked.size) }
  }

  Cover { chosen, ran_out_of_steps } = fewest(sets.map(coverage))
  expect not ran_out_of_steps
  expect union(sets, chosen) == everything and chosen.size == least
  expect union(sets, fewest(sets.map(coverage), steps: 0).chosen) == everything
}
