// A slow, plain model of what makes one suggestion better than another, as README.md gives it. It
// mustn't use the ranking in spot.stet or the rest of the search, or one slip would change both.
// So it asks the schedule what each spot can set.
import ./additions
import ./crane { Usage }
import ./job { Job }
import ./point { Point }
import ./schedule { Schedule }

// A lower one is better.
pub data Merit { unset_count: Int, position_count: Int, greatest_share: Usage }
pub Merit is Ordered

pub fn merit_of(job: Job, centers: [Point]) -> Merit {
  merit_with(job, centers.map(center => scheduled_from(job, center)))
}

// It tries every choice among them.
pub fn best_merit(job: Job, centers: [Point]) -> Merit? {
  var choices: List<List<Shares>> = [[]]
  for center in centers {
    shares = scheduled_from(job, center)
    choices = choices.flat_map(choice => [choice, choice + [shares]])
  }

  choices.map(choice => merit_with(job, choice)).min()
}

// The share of the chart that each girder uses from one spot, if it can be set from there.
type Shares = List<Usage?>

// What the schedule sets from here, with no other position on the plan.
fn scheduled_from(take job: Job, center: Point) -> Shares {
  additions.replace_positions(edit job, [center])
  Schedule(job).steps().map(step => step.set?.lift.rating.usage())
}

fn merit_with(job: Job, chosen: [Shares]) -> Merit {
  var best = List<Usage>()
  for i in 0..job.girders.size {
    if chosen.filter_map(shares => shares[i]).min() is some(least) { best.push(least) }
  }

  Merit {
    unset_count: job.girders.size - best.size,
    position_count: chosen.size,
    greatest_share: best.max() else 0,
  }
}
