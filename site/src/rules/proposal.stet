// Proposes as few spots as will set the girders. That's only a suggestion: once it's on the plan,
// it's checked like any other positions.
import ./additions
import ./cover
import ./crane { Usage }
import ./job { Job }
import ./point { Point }
import ./schedule { Schedule }
import ./spot { Spot, choose }
import ./trial { try_spots }

pub data Proposal { centers: List<Point>, lifted_count: Int, setup_count: Int, worst_usage: Usage }

// The job's own positions are candidates too, since one may fit a gap that the grid misses.
pub fn propose(job: Job, surveyed: [Spot], steps: Int = cover.step_limit) -> Proposal {
  own = try_spots(job, job.positions.map(position => position.center))
  in_use = try_spots(job, Schedule(job).used_groups().map(group => group.position.center))
  chosen = choose(surveyed, own, in_use, job.girders.size, steps).spots
  tried_on(job, chosen.map(spot => spot.center).sorted_by(center => (center.east, center.north)))
}

// The figures come from the job's own schedule, since the fewest setups may use more of the chart
// than these spots need to. Leaving out a spot that it doesn't use changes nothing else.
fn tried_on(take job: Job, centers: [Point]) -> Proposal {
  additions.replace_positions(edit job, centers)
  schedule = Schedule(job)
  used = schedule.used_groups()
  Proposal {
    centers: used.map(group => group.position.center),
    lifted_count: schedule.lifted_count(),
    setup_count: schedule.setup_count(),
    worst_usage: used.filter_map(group => group.governing()?.rating.usage()).max() else 0,
  }
}
