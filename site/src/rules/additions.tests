import ./fixtures { at, open_field }

test "a new bank starts with a setback of 5 ft, water with none, and a line with 20 ft" {
  var plan = copy open_field
  for kind in [HazardKind.soft_bank, :water, :overhead_line] {
    _ = add_hazard(edit plan, kind, [at(0, 0), at(10, 0), at(0, 10)])
  }

  expect plan.hazards.map(hazard => "{hazard.margin}") == ["5.0", "0.0", "20.0"]
}
