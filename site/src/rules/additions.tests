import ./fixtures { at, open_field }

test "a new bank starts with a setback of 5 ft, water with none, and a line with 20 ft" {
  var plan = copy open_field
  for kind in [HazardKind.soft_bank, :water, :overhead_line] {
    _ = add_hazard(edit plan, kind, [at(0, 0), at(10, 0), at(0, 10)])
  }

  expect plan.hazards.map(hazard => "{hazard.margin}") == ["5.0", "0.0", "20.0"]
}

test "any span is added whole at its true spacing, or else is near the plan's edge" (span: Span) {
  var plan = Job { ..open_field, girders: [] }
  add_span(edit plan, span)
  pitch = F64(span.spacing) / F64(span.skew).to_radians().cos()
  if plan.girders.is_empty() {
    farthest = max(F64(span.center.east).abs(), F64(span.center.north).abs())
    expect farthest + pitch * F64(span.count - 1) / 2.0 > 10_000.0
    return
  }

  expect plan.girders.size == span.count
  centers = plan.girders.map(girder => Vector.of(girder.center))
  for i in 1..centers.size {
    expect centers[i - 1].distance_to(centers[i]).is_near(pitch, 0.15)
  }
}
