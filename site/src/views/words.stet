// How numbers and findings are worded, on the screen and on the sheets alike.
import ../rules/crane { Crane, Rating, Usage }
import ../rules/fault { Fault, Obstacle }
import ../rules/footing
import ../rules/job { Girder, Job, Position }
import ../rules/lift { Lift }
import ../rules/schedule { Schedule, Unliftable }
import ../rules/status { Status, critical_usage }
import ../rules/units { Feet }
import ../rules/worst_moment { WorstMoment }

pub fn pounds(weight: Int) -> Text { "{weight.with_commas()} lb" }

pub fn feet(length: Feet) -> Text { "{length} ft" }

pub fn percent(usage: Usage?) -> Text {
  if usage is some(share) { "{share}%" } else { "Off chart" }
}

pub fn capacity(rating: Rating) -> Text {
  rating.weakest.map(least => pounds(least.capacity)) else "no rating"
}

pub fn reading(crane: Crane, rating: Rating) -> Text {
  "{capacity(rating)} at {feet(crane.governing_reach(rating))}"
}

pub fn worst_moment(crane: Crane, lift: Lift) -> Text {
  worst = WorstMoment(crane, lift)
  "{feet(worst.reach)} at {worst.phase.name}"
}

// An operator calls a clockwise swing a swing to the right.
pub fn swing(lift: Lift) -> Text {
  turn = lift.sweep.turn().to_degrees()
  "{turn.abs().to_fixed(0)}° {if turn < 0.0 { "left" } else { "right" }}"
}

pub fn outcome(crane: Crane, lift: Lift) -> Text {
  match Status.of(lift) {
    :routine => "Within the {crane.allowed_percent}% limit, and clear all the way."
    :critical => "Within the {crane.allowed_percent}% limit and clear, but over {critical_usage}% of the chart."
    :failed => faults(crane, lift)
  }
}

fn faults(crane: Crane, lift: Lift) -> Text {
  lift.faults.map(found => fault(crane, lift, found)).join(" ")
}

fn fault(crane: Crane, lift: Lift, found: Fault) -> Text {
  match found {
    :stands_near(hazard) => "The crane stands too near {hazard.name}."
    :stands_on_bridge(obstacle) => "The crane stands {place_of(obstacle)}."
    :stands_on_truck => "The crane stands on {lift.truck.name}."
    :truck_stands_near(hazard) => "{lift.truck.name} stands too near {hazard.name}."
    :truck_stands_on_bridge(obstacle) => "{lift.truck.name} stands {place_of(obstacle)}."
    :fails_chart => chart_fault(crane, lift)
    :strikes_crane => "The girder passes over the crane's footprint."
    :fouls_line(line) => "The girder or boom comes within {feet(line.margin)} of {line.name}."
  }
}

fn place_of(obstacle: Obstacle) -> Text { "where {obstacle.girder} lands, at step {obstacle.step}" }

fn chart_fault(crane: Crane, lift: Lift) -> Text {
  first_row = crane.chart.rows.first() else return "The load chart is empty."
  reach = WorstMoment(crane, lift).reach
  if lift.rating.usage() is some(usage) {
    return "At {feet(reach)} the load is {usage}% of the chart, over the {crane.allowed_percent}% limit."
  }

  side = if reach < first_row.reach { "short of" } else { "beyond" }
  "A reach of {feet(reach)} is {side} the chart."
}

// One line for each position that was tried, about the truck that came nearest from there.
pub fn reasons(job: Job, entry: Unliftable) -> List<Text> {
  if job.trucks.is_empty() { return ["There's no truck on the plan."] }
  if job.positions.is_empty() { return ["There's no crane position on the plan."] }

  var lines = Map<Int, Text>()
  for attempt in entry.attempts {
    if lines.has(attempt.position.id) { continue }
    why = faults(job.crane, attempt.lift)
    lines[attempt.position.id] =
      "From {attempt.position.name}, off {attempt.lift.truck.name}: {why}"
  }

  lines.values()
}

pub fn verdict(schedule: Schedule) -> Text {
  lifted = schedule.lifted_count()
  total = lifted + schedule.unliftable.size
  if total == 0 { return "No girders yet" }
  if lifted == 0 { return "No girder can be set" }
  positions = schedule.used_groups().size.with_noun("position")
  setups = schedule.setup_count().with_noun("setup")
  "{lifted} of {total.with_noun("girder")} set from {positions}, in {setups}"
}

pub fn why_idle(job: Job, position: Position) -> Text {
  match footing.lasting_faults(job, position.center).first() {
    some(:stands_near(hazard)) => "The crane can't stand here: it's too near {hazard.name}."
    some(:stands_on_bridge(obstacle)) => "The crane can't stand here: it's {place_of(obstacle)}."
    else => "No girder is set from here."
  }
}

// The class that gives a position, and all that it sets, one color.
pub fn tone(position: Position) -> HtmlName { "tone-{position.id.floor_mod(6)}" }

pub fn girder_tone(schedule: Schedule, girder: Girder) -> HtmlName {
  attempt = schedule.attempt_for(girder.id) else return "unliftable"
  if attempt.lift.passes() { tone(attempt.position) } else { "unliftable" }
}
