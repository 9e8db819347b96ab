import ./additions { Span }
import ./edits { Grip, Item }
import ./example { alder_creek }
import ./geometry { Vector }
import ./job { HazardKind }
import ./point { Point }

test "a saved job reads back" { expect read(json.encode(alder_creek)) == alder_creek }

test "a job from before there was a choice opens in its order, by the least of the chart" {
  older = json.encode(alder_creek).replace(`,"choice":"least_of_chart"`, "")
  expect not older.contains("choice") and read(older) == alder_creek
  expect read(older)?.choice == :least_of_chart
}

test "a job from before there were rigging changes opens with each at 0" {
  older = json.encode(alder_creek).replace(`"rigging_change":0,`, "")
  expect not older.contains("rigging_change") and read(older) == alder_creek
  expect alder_creek.girders.all(girder => girder.rigging_change == 0)
}

test "a rigging change is read only if it leaves its girder some rigging" {
  for (change, expected) in [(-3199, some(-3199)), (-3200, none), (10_000_001, none)] {
    text = json.encode(alder_creek).replace(`"rigging_change":0`, "\"rigging_change\":{change}")
    expect read(text)?.girders[11].rigging_change == expected
  }
}

test "a job that breaks a rule isn't read" {
  (sound, broken) = each(
    (`"rigging":3200`, `"rigging":0`),
    (`"rigging":3200,`, ""),
    (`"reach":25.0`, `"reach":20.0`),
    (`"least_of_chart"`, `"quickest"`),
    (`"id":12`, `"id":11`),
    (`"id":2,"name":"T2"`, `"id":1,"name":"T2"`),
    (`"id":2,"name":"B"`, `"id":1,"name":"B"`),
    (`"id":2,"name":"East bank"`, `"id":1,"name":"East bank"`),
    (`"name":"G1"`, `"name":"G1","truck":9`),
    (`"name":"G1"`, `"name":"G1","position":9`),
  )
  expect read(json.encode(alder_creek).replace(sound, broken)) is none
}

type Edit =
  | add_position(Point)
  | add_truck(Point)
  | add_hazard(HazardKind, [Point; 3])
  | add_span(Span)
  | try_positions([Point; 2])
  | pull(Item, Grip, Point)
  | reorder(ids: [u8; 3], step: u8)
  | remove(Item)
  | remove_corner(hazard_id: u8, corner: u8)

// A job that didn't read back, as with a repeated id or a tie to nothing, would be lost on reload.
test "after any edits, the job still reads back" (changes: [Edit; 8]) {
  var job = copy alder_creek
  (job.girders[11].truck, job.girders[11].position, job.girders[10].position) = (1, 1, 3)
  for change in changes {
    match change {
      :add_position(center) => _ = additions.add_position(edit job, center)
      :add_truck(center) => _ = additions.add_truck(edit job, center)
      :add_hazard(kind, points) => _ = additions.add_hazard(edit job, kind, points)
      :add_span(span) => additions.add_span(edit job, span)
      :try_positions(centers) => additions.replace_positions(edit job, centers)
      :pull(item, grip, offset) => edits.pull(edit job, item, grip, Vector.of(offset))
      :reorder(ids, at) => {
        moved = Set.of(ids.map(id => Int(id)))
        edits.reorder(
          edit job,
          moved,
          min(Int(at), job.girders.count(it => not moved.has(it.id))) + 1,
        )
      }
      :remove(item) => edits.remove(edit job, item)
      :remove_corner(id, corner) => edits.remove_corner(edit job, id, corner)
    }

    // Otherwise a name that's in use would keep a new thing off its id.
    for edit girder in job.girders { girder.name = "Renamed {girder.id}" }
    for edit truck in job.trucks { truck.name = "Renamed {truck.id}" }
    for edit position in job.positions { position.name = "Renamed {position.id}" }
    expect read(json.encode(job)) == job
  }
}

test "a job with any name misspelled is refused, and not read without that part" {
  var tied = copy alder_creek
  (tied.girders[0].truck, tied.girders[0].position) = (1, 1)
  text = json.encode(tied)
  expect read(text) == tied
  for i in 0..text.size {
    if text[i..].starts_with(`":`) { expect read("{text[..i]}x{text[i..]}") is none }
  }
}

// The example, with ties, and with these names for the first four things of every kind.
fn named(given: [Str]) -> Job {
  var job = copy alder_creek
  (job.girders[1].truck, job.girders[1].position) = (2, 2)
  for _ in 0..2 {
    _ = additions.add_truck(edit job, Point { east: 0, north: 0 })
  }

  for i, name in given {
    (job.girders[i].name, job.positions[i].name, job.hazards[i].name) = (name, name, name)
    job.trucks[i].name = name
  }

  job
}

test "each later use of a name gets the first free ending, and nothing else changes" {
  for (saved, opened) in [
    (["X", "X", "X", "Y"], ["X", "X (2)", "X (3)", "Y"]),
    (["X", " x ", "x (2)", "X (4)"], ["X", "x (3)", "x (2)", "X (4)"]),
    (["É (2)", "é (2)", "É", "é"], ["É (2)", "é (2) (2)", "É", "é (3)"]),
  ] {
    expect read(json.encode(named(saved))) == named(opened)
  }
}
