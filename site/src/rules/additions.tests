import random
import ./example
import ./fixtures { at, open_field }

test "a new bank starts with a setback of 5 ft, water with none, and a line with 20 ft" {
  var plan = copy open_field
  for kind in [HazardKind.soft_bank, :water, :overhead_line] {
    _ = add_hazard(edit plan, kind, [at(0, 0), at(10, 0), at(0, 10)])
  }

  expect plan.hazards.map(hazard => "{hazard.margin}") == ["5.0", "0.0", "20.0"]
}

test "a span with rigging is added whole at its true spacing, unless it's near the edge" (
  span: Span,
) {
  var plan = Job { ..open_field, girders: [] }
  add_span(edit plan, span)
  if plan.crane.rigging + span.rigging_change < 1 {
    expect plan.girders == []
    return
  }

  pitch = F64(span.spacing) / F64(span.skew).to_radians().cos()
  if plan.girders.is_empty() {
    farthest = max(F64(span.center.east).abs(), F64(span.center.north).abs())
    expect farthest + pitch * F64(span.count - 1) / 2.0 > 10_000.0
    return
  }

  expect plan.girders.map(it => it.rigging_change) == List.filled(span.count, span.rigging_change)
  centers = plan.girders.map(girder => Vector.of(girder.center))
  for i in 1..centers.size {
    expect centers[i - 1].distance_to(centers[i]).is_near(pitch, 0.15)
  }
}

fn sloppy(edit rng: random.Rng, name: Str) -> Text {
  [" {name}", "{name} ", name.lower_ascii()][rng.below(3)]
}

// Some things start with the names that the next ones of their kind would get.
test "a new thing never takes a name that's in use, however that was typed" (seed: u32) {
  var rng = random.new(seed)
  var plan = copy example.alder_creek
  plan.girders[0].name = sloppy(edit rng, "G{13 + seed % 3}")
  plan.trucks[0].name = sloppy(edit rng, "T{3 + seed % 3}")
  plan.positions[0].name = sloppy(edit rng, letters(5 + seed % 3))
  for i, kind in HazardKind.all { plan.hazards[i].name = sloppy(edit rng, "{kind.label} 1") }

  center = at(0, 0)
  span = Span { count: 2, spacing: 9, skew: 0, weight: 1, length: 9, width: 1, center, azimuth: 0 }
  for kind in HazardKind.all {
    add_span(edit plan, span)
    _ = add_truck(edit plan, center)
    _ = add_position(edit plan, center)
    _ = add_hazard(edit plan, kind, [center, center, center])
  }

  for (listed, count) in [
    (plan.girders.map(it => it.name), 18),
    (plan.trucks.map(it => it.name), 5),
    (plan.positions.map(it => it.name), 7),
    (plan.hazards.map(it => it.name), 7),
  ] {
    expect Set.of(listed.map(name => name.trim().lower_ascii())).size == count
  }
}
