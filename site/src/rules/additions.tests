import random
import ./example
import ./fixtures { at, open_field }

test "a new bank starts with a setback of 5 ft, water with none, and a line with 20 ft" {
  var job = copy open_field
  for kind in [HazardKind.soft_bank, :water, :overhead_line] {
    _ = add_hazard(edit job, kind, [at(0, 0), at(10, 0), at(0, 10)])
  }

  expect job.hazards.map(hazard => "{hazard.margin}") == ["5.0", "0.0", "20.0"]
}

test "a span with rigging is added whole at its true spacing, unless it's near the edge" (
  span: Span,
) {
  var job = Job { ..open_field, girders: [] }
  add_span(edit job, span)
  if job.crane.rigging + span.rigging_change < 1 {
    expect job.girders == []
    return
  }

  pitch = F64(span.spacing) / F64(span.skew).to_radians().cos()
  if job.girders.is_empty() {
    farthest = max(F64(span.center.east).abs(), F64(span.center.north).abs())
    expect farthest + pitch * F64(span.count - 1) / 2.0 > 10_000.0
    return
  }

  expect job.girders.map(it => it.rigging_change) == List.filled(span.count, span.rigging_change)
  centers = job.girders.map(girder => Vector.of(girder.center))
  for i in 1..centers.size {
    expect centers[i - 1].distance_to(centers[i]).is_near(pitch, 0.15)
  }
}

fn sloppy(edit rng: random.Rng, name: Str) -> Text {
  [" {name}", "{name} ", name.lower_ascii()][rng.below(3)]
}

// Some things start with the names that the next ones of their kind would get.
test "a new thing never takes a name that's in use, however that was typed" (seed: u32) {
  var rng = random.new(seed)
  var job = copy example.alder_creek
  job.girders[0].name = sloppy(edit rng, "G{13 + seed % 3}")
  job.trucks[0].name = sloppy(edit rng, "T{3 + seed % 3}")
  job.positions[0].name = sloppy(edit rng, letters(5 + seed % 3))
  for i, kind in HazardKind.all { job.hazards[i].name = sloppy(edit rng, "{kind.label} 1") }

  center = at(0, 0)
  span = Span { count: 2, spacing: 9, skew: 0, weight: 1, length: 9, width: 1, center, azimuth: 0 }
  for kind in HazardKind.all {
    add_span(edit job, span)
    _ = add_truck(edit job, center)
    _ = add_position(edit job, center)
    _ = add_hazard(edit job, kind, [center, center, center])
  }

  for (listed, count) in [
    (job.girders.map(it => it.name), 18),
    (job.trucks.map(it => it.name), 5),
    (job.positions.map(it => it.name), 7),
    (job.hazards.map(it => it.name), 7),
  ] {
    expect Set.of(listed.map(name => name.trim().lower_ascii())).size == count
  }
}
