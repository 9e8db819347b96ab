// Suggestions that were worked out by hand.
import ./example
import ./fixtures {
  at, creek_first, east_girder, open_field, rerigged, reweighed, south_truck, with_heavy_creek,
}
import ./job { Girder, Position, PositionChoice, Truck }
import ./survey { Grid }

fn search(job: Job) -> Proposal {
  grid = Grid(job)
  var spots = List<Spot>()
  for row in 0..grid.rows { spots.append(grid.survey_row(job, row)) }
  propose(job, spots)
}

// Try it gives the figures that were proposed.
pub fn expect_as_proposed(take job: Job, proposal: Proposal) {
  additions.replace_positions(edit job, proposal.centers)
  tried = Schedule(job)
  lifts = tried.groups.flat_map(group => group.lifts)
  expect lifts.size == proposal.lifted_count
  expect (lifts.filter_map(lift => lift.rating.usage()).max() else 0) == proposal.worst_usage
  expect tried.used_groups().size == proposal.centers.size
  expect tried.setup_count() == proposal.setup_count
}

fn expect_suggestion(job: Job, positions: Int, girders: Int, usage: Usage) {
  proposal = search(job)
  expect (proposal.centers.size, proposal.lifted_count) == (positions, girders)
  expect proposal.worst_usage == usage
  expect_as_proposed(job, proposal)
}

// No spot is within 90 ft of both end spans and a truck. G5 is over 60 ft from any firm ground, so
// its 74,600 lb is at best on the row for 70 ft, which is 97,000 lb.
test "two positions set the whole example, and the schedule agrees" {
  proposal = search(example.alder_creek)
  expect (proposal.centers.size, proposal.lifted_count) == (2, 12)
  expect proposal.worst_usage == 77.0

  positions = List.filled_by(2, id => Position { id, name: "P", center: proposal.centers[id] })
  expect Schedule(Job { ..example.alder_creek, positions }).lifted_count() == 12
}

// The truck and the bearings are 50 ft apart, so the best that any spot gets is the row for 40 ft.
test "of the spots that would do, the one with the most to spare is proposed" {
  expect search(open_field).worst_usage == 50.0
}

test "a higher limit doesn't raise the suggestion's share of the chart" {
  var job = copy example.alder_creek
  job.crane.allowed_percent = each(90, 100)
  if each(false, true) { job.positions.clear() }
  expect_suggestion(job, 2, 12, 77)
}

test "the suggestion uses no more of the chart than so few positions have to" {
  (job, girders, usage) = each(
    (reweighed(100, 5, 8, 75_000), 12, Usage(83.6)),
    (reweighed(90, 5, 5, 66_901), 12, Usage(77)),
    (reweighed(90, 5, 5, 66_900), 12, Usage(77)),
    (reweighed(90, 1, 12, 15_000), 12, Usage(21.7)),
    (reweighed(100, 6, 6, 400_000), 11, Usage(77)),
  )
  expect_suggestion(job, 2, girders, usage)
}

test "fewer positions come before a lower share of the chart" {
  expect_suggestion(reweighed(100, 1, 4, 80_000), 2, 12, 88.7)
  expect_suggestion(reweighed(78, 1, 4, 80_000), 3, 12, 77)
}

test "the suggestion allows for each girder's own rigging" {
  expect_suggestion(rerigged(6, 6, 12_700), 2, 12, 90)
  expect_suggestion(rerigged(6, 6, 12_701), 2, 11, 77)
  expect_suggestion(rerigged(5, 8, 6000), 2, 12, 83.1)
}

// The truck is 150 ft from the bearings, so it takes the row for 80 ft, which is 25,000 lb. Only
// the heavier girder is within that, and only with its lighter rigging.
test "the search reaches as far as the lightest hook load can go, whichever girder has it" {
  light = Girder { ..east_girder, weight: 21_000, center: at(0, 120), azimuth: 90 }
  heavy = Girder { ..light, id: 2, weight: 22_000, rigging_change: -2000 }
  proposal = search(Job { ..open_field, girders: [light, heavy] })
  expect (proposal.lifted_count, proposal.worst_usage) == (1, 100)
}

test "heavy creek girders are only all set if they go before the end spans" {
  (girders, expected) = each((example.alder_creek.girders, (2, 10)), (creek_first, (3, 12)))
  proposal = search(with_heavy_creek(girders))
  expect (proposal.centers.size, proposal.lifted_count) == expected
}

test "a girder that nothing can lift doesn't stop the others" {
  heavy = Girder { ..east_girder, id: 2, weight: 95_001, center: at(50, 0) }
  proposal = search(Job { ..open_field, girders: [east_girder, heavy] })
  expect (proposal.centers.size, proposal.lifted_count) == (1, 1)
}

test "nothing is proposed without a truck in reach, or without a girder" {
  distant = Truck { ..south_truck, center: at(10_000, -10_000) }
  expect search(Job { ..open_field, trucks: [distant] }).centers == []
  expect search(Job { ..open_field, trucks: [] }).centers == []
  expect search(Job { ..open_field, girders: [] }).centers == []
}

test "a position on the plan is used where the grid found nothing" {
  job = Job { ..open_field, positions: [Position { id: 1, name: "A", center: at(0.3, 0.7) }] }
  expect propose(job, []).centers == [at(0.3, 0.7)]
}

// G8 uses less of the chart from the west spot, but the east one sets the girders on either side.
test "a proposal's figures allow for the fewest setups using more of the chart" {
  (choice, expected) = each(
    (PositionChoice.least_of_chart, (4, Usage(63.3))),
    (PositionChoice.fewest_setups, (2, Usage(77))),
  )
  girders = [8, 7, 9, 0].map(i => example.alder_creek.girders[i])
  job = Job { ..example.alder_creek, girders, positions: [], choice }
  proposal = propose(job, try_spots(job, [at(-54, -38), at(54, -36)]))
  expect (proposal.setup_count, proposal.worst_usage) == expected
  expect_as_proposed(job, proposal)
}

test "a spot that the schedule wouldn't use isn't proposed" {
  expect tried_on(open_field, [at(-5, 0), at(0, 0)]).centers == [at(0, 0)]
}
