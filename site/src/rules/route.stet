// Which way the crane swings, and what the girder and the boom meet on the way.
import ./crane { Crane }
import ./fault { Fault }
import ./geometry { Segment }
import ./job { Girder, Hazard, Job, Truck, truck_width }
import ./lift_spec { misses_every_line }
import ./point { Point }
import ./sweep { Sweep }

// An overhead line with its wires, which the search works out once for many lifts.
pub data OverheadLine { hazard: Hazard, wires: List<Segment> }

spec fn misses_each(lines: [OverheadLine], girder: Girder, sweep: Sweep) -> Bool {
  every line in lines {
    sweep.clears_wires(F64(girder.width), line.wires, F64(line.hazard.margin))
  }
}

pub fn lines_of(job: Job) -> List<OverheadLine> {
  claim every girder: Girder {
    every sweep: Sweep {
      misses_each(result, girder, sweep) == misses_every_line(job, girder, sweep)
    }
  }

  overhead = job.hazards.filter(hazard => hazard.kind == :overhead_line)
  overhead.map(hazard => OverheadLine { hazard, wires: hazard.edges() })
}

// Chooses the way to swing, and says what's in the way. It only goes the long way round if that
// avoids a line.
pub fn choose(
  crane: Crane,
  lines: [OverheadLine],
  stand: Point,
  truck: Truck,
  girder: Girder,
) -> (Sweep, List<Fault>) {
  var sweep = Sweep(stand, truck, girder)
  var faults = fouled_lines(lines, sweep, girder)
  if not faults.is_empty() and fouled_lines(lines, sweep.other_way(), girder).is_empty() {
    sweep = sweep.other_way()
    faults.clear()
  }

  radius = F64(crane.footprint)
  if truck.centerline(girder.length).distance_to(sweep.pivot) < radius + truck_width / 2.0 {
    faults.push(:stands_on_truck)
  } else if not sweep.clears_crane(F64(girder.width), radius) {
    faults.push(:strikes_crane)
  }

  (sweep, faults)
}

fn fouled_lines(lines: [OverheadLine], sweep: Sweep, girder: Girder) -> List<Fault> {
  claim result.is_empty() == misses_each(lines, girder, sweep)

  var faults = List<Fault>()
  for line in lines {
    if not sweep.clears_wires(F64(girder.width), line.wires, F64(line.hazard.margin)) {
      faults.push(:fouls_line(line.hazard))
    }
  }

  faults
}
