import random

test "tabs, spaces, commas, a heading and any order are all read" {
  rows = read("Radius\tCapacity\r\n40\t80,000\r\n\n  20.5   100000 \n50, 50,000\n60,9000").rows
  expect rows.map(row => "{row.reach}={row.capacity}")
    == ["20.5=100000", "40.0=80000", "50.0=50000", "60.0=9000"]
}

test "a line that's in any doubt refuses the chart" {
  line = each(
    "30",
    "30 0",
    "60,900",
    "-30 500",
    "30.25 500",
    "30 85.5",
    "30 500 400",
    "30,500,400",
    "30 5000,400",
    "n/a",
    "30 é",
  )
  expect read("20 100000\n{line}") fails Problem.bad_line(2)
}

expect read("20 100\n20.0 90") fails Problem.repeated_reach(2)
expect read("Radius Capacity\n") fails Problem.empty

test "any row reads back" (row: Row) {
  expect read("{row.reach}\t{row.capacity.with_commas()}").rows == [row]
}

expect read("20\t330,000\n\t45,500\n60\t118,000") fails Problem.bad_line(2)

test "a line that has only one of its two cells refuses the chart" (reach: Length, seed: u32) {
  var rng = random.new(seed)
  capacity = rng.between(1, 1_500_000)
  for line in ["{reach}\t", "{reach},", "\t{capacity}", ",{capacity}", capacity.with_commas()] {
    expect read(line) fails Problem.bad_line(1)
  }
}

const listed_units = ["m", "meter", "metre", "kg", "kilogram", "t", "ton", "tonne", "kN", "kip"]

fn is_read(heading: Str) -> Bool {
  _ = read("{heading}\n10\t100,000") catch _ { return false }
  true
}

test "a listed unit refuses the chart however it's written, unless it's part of a longer word" {
  for unit in listed_units {
    for word in [unit, "{unit}s", unit.upper_ascii(), "{unit.lower_ascii()}S"] {
      for (before, after) in [
        ("", ""), ("Load (", ")"), ("Load [", "]"), ("Radius\t", "."), ("Load,", "/line"),
        ("load_", ""), ("Load '", "'"), ("Load\u{a0}", "\r"), ("Chart\n\nLoad in ", "\nMain boom"),
        ("Load（", "）"), ("Load in ", "'s"),
      ] {
        expect not is_read("{before}{word}{after}")
      }

      for (before, after) in [("f", ""), ("", "x"), ("", "áx"), ("Don'", ""), ("Don’", "")] {
        expect is_read("Load {before}{word}{after} (lb)")
      }
    }
  }
}

expect read("Radius\t30m boom\n10\t100,000") fails Problem.other_unit("m")
