// What holds of the suggestion on random sites.
import random
import ./crane { Rating }
import ./draws
import ./fixtures { at }
import ./job { Girder, Job, Position, PositionChoice }
import ./merit { best_merit, merit_of }
import ./names
import ./point { Point }
import ./proposal { expect_as_proposed, propose }
import ./schedule { Schedule }
import ./survey { Grid }
import ./trial { try_spots }

test "no other choice among the spots and the plan's positions is better" (seed: u32) {
  var rng = random.new(seed)
  job = draws.either_job(edit rng, is_like_example: each(true, false))
  centers = draws.spots_near_positions(edit rng, job, 4)
  proposal = propose(job, try_spots(job, centers))

  all_centers = centers + job.positions.map(position => position.center)
  expect merit_of(job, proposal.centers) == best_merit(job, all_centers)
  expect_as_proposed(job, proposal)
}

test "on any site, a proposal does what it says, and is no worse than the plan" (seed: u32) {
  var rng = random.new(seed)
  var job = Job { ..draws.job(edit rng), choice: each(PositionChoice.all) }
  (job.girders[0].truck, job.girders[1].position) = (2, 3)
  schedule = Schedule(job)

  // A scatter of spots stands in for the grid, which would take too long.
  centers = List.filled_by(20, _ => draws.spot_near(edit rng, at(0, 0), 100))
  proposal = propose(job, try_spots(job, centers))
  expect proposal.lifted_count >= schedule.lifted_count()
  if proposal.lifted_count == schedule.lifted_count() {
    expect proposal.centers.size <= schedule.used_groups().size
  }

  expect_as_proposed(job, proposal)
}

fn expect_same_search(job: Job, other: Job, centers: [Point]) {
  spots = try_spots(job, centers)
  expect Grid(job) == Grid(other) and spots == try_spots(other, centers)
  expect propose(job, spots) == propose(other, spots)
}

test "a job without its names has the same spots and the same proposal" (seed: u32) {
  var rng = random.new(seed)
  job = draws.either_job(edit rng, is_like_example: each(true, false))
  expect_same_search(job, names.erased(job), draws.spots_near_positions(edit rng, job, 6))
}

// For each girder, the lift that sets it or else comes nearest.
fn ratings(job: Job) -> List<(Position, Rating)> {
  schedule = Schedule(job)
  attempts = job.girders.filter_map(girder => schedule.attempt_for(girder.id))
  attempts.map(attempt => (attempt.position, attempt.lift.rating))
}

// An engineer used to allow for other rigging by altering the girder's weight.
test "a rigging change does to the plan and the search just what as much weight does" (seed: u32) {
  var rng = random.new(seed)
  job = draws.either_job(edit rng, is_like_example: each(true, false))
  var altered = copy job
  for edit girder in altered.girders {
    girder = Girder { ..girder, weight: girder.weight + girder.rigging_change, rigging_change: 0 }
  }

  expect ratings(job) == ratings(altered)
  expect_same_search(job, altered, draws.spots_near_positions(edit rng, job, 6))
}
