// Gives each girder to one crane position, or lists it as unliftable.
import ./crane { Usage, whole_load }
import ./job { Girder, Job, Position, Truck }
import ./lift { Lift, check }
import ./lift_spec { is_clear, is_rated_by, is_within_chart }
import ./setups { Place, Shares, setups_in }

pub data Attempt { position: Position, lift: Lift }

// Its lifts are in the order of their steps.
pub data Group { position: Position, lifts: List<Lift> }

// The attempts that came nearest to passing are first.
pub data Unliftable { step: Int, girder: Girder, attempts: List<Attempt> }

// Only this file can make one, so every Schedule on the page keeps the claims of `Schedule.new`.
pub type Schedule {
  pub readonly groups: List<Group>,
  pub readonly unliftable: List<Unliftable>,
  places: List<Place>,  // For each step, the group that has its lift.
}

spec fn times_listed(groups: [Group], unliftable: [Unliftable], girder: Girder) -> Int {
  groups.sum(group => group.lifts.count(lift => lift.girder == girder))
    + unliftable.count(entry => entry.girder == girder)
}

spec fn is_listed_at(groups: [Group], unliftable: [Unliftable], step: Int, place: Place) -> Bool {
  match place {
    some(at) => at < groups.size and groups[at].lifts.any(lift => lift.step == step)
    none => unliftable.any(entry => entry.step == step)
  }
}

spec fn is_in_order(group: Group, last_step: Int) -> Bool {
  every i, lift in group.lifts {
    lift.step <= last_step and (i == 0 or group.lifts[i - 1].step < lift.step)
  }
}

// This says what a tie means without the code's `may_be_set_from` and `may_come_from`.
spec fn breaks_a_tie(girder: Girder, position: Position, truck: Truck) -> Bool {
  (girder.position is some(position_id) and position_id != position.id)
    or (girder.truck is some(truck_id) and truck_id != truck.id)
}

spec fn is_sound(job: Job, position: Position, lift: Lift) -> Bool {
  lift.stand == position.center
    and job.positions.has(position)
    and job.trucks.has(lift.truck)
    and 1 <= lift.step <= job.girders.size
    and lift.girder == job.girders[lift.step - 1]
    and lift.rating.load == whole_load(job.crane, lift.girder)
    and is_rated_by(job.crane, lift)
    and identical(lift, check(job, position.center, lift.truck, lift.step))
    and not breaks_a_tie(lift.girder, position, lift.truck)
    and (not lift.passes() or (is_within_chart(job.crane, lift) and is_clear(job, lift)))
}

spec fn can_be_set_from(job: Job, step: Int, position: Position) -> Bool {
  1 <= step <= job.girders.size and any truck in job.trucks {
    not breaks_a_tie(job.girders[step - 1], position, truck)
      and check(job, position.center, truck, step).passes()
  }
}

spec fn can_be_lifted(job: Job, step: Int) -> Bool {
  any position in job.positions { can_be_set_from(job, step, position) }
}

// These places set every girder that can be set, in the job's order, and keep the ties.
spec fn sets_all_it_can(job: Job, places: [Place]) -> Bool {
  places.size == job.girders.size and every i, place in places {
    match place {
      some(at) => at < job.positions.size and can_be_set_from(job, i + 1, job.positions[at])
      none => not can_be_lifted(job, i + 1)
    }
  }
}

spec fn has_fewest_setups(job: Job, places: [Place]) -> Bool {
  every other: List<Place> {
    if sets_all_it_can(job, other) { setups_in(places) <= setups_in(other) }
  }
}

spec fn uses_no_more(lift: Lift, other: Lift) -> Bool {
  lift.rating.usage() is some(mine) and other.rating.usage() is some(theirs) and mine <= theirs
}

// No truck that it may use would pass from this position with less of the chart.
spec fn is_unbeaten_from(job: Job, lift: Lift, position: Position) -> Bool {
  1 <= lift.step <= job.girders.size and every truck in job.trucks {
    other = check(job, position.center, truck, lift.step)
    if other.passes() and not breaks_a_tie(lift.girder, position, truck) {
      uses_no_more(lift, other)
    }
  }
}

spec fn uses_the_least(job: Job, lift: Lift) -> Bool {
  every position in job.positions { is_unbeaten_from(job, lift, position) }
}

pub fn Schedule.new(job: Job) -> Schedule {
  claim terminates
  claim never panics
  claim every girder: Girder {
    times_listed(result.groups, result.unliftable, girder)
      == job.girders.count(other => other == girder)
  }

  claim result.groups.size == job.positions.size
  claim every i, group in result.groups { group.position == job.positions[i] }
  claim every group in result.groups {
    every lift in group.lifts { lift.passes() and is_sound(job, group.position, lift) }
  }

  claim every group in result.groups {
    every lift in group.lifts { is_unbeaten_from(job, lift, group.position) }
  }

  claim every group in result.groups {
    every lift in group.lifts { job.choice != :least_of_chart or uses_the_least(job, lift) }
  }

  claim if job.choice == :fewest_setups { has_fewest_setups(job, result.places) }

  claim every entry in result.unliftable {
    job.girders.get(entry.step - 1) == entry.girder and not can_be_lifted(job, entry.step)
  }

  claim every group in result.groups { is_in_order(group, job.girders.size) }

  // Each girder is listed at its own step.
  claim result.places.size == job.girders.size
  claim every i, place in result.places {
    is_listed_at(result.groups, result.unliftable, i + 1, place)
  }

  options = List.filled_by(job.girders.size, i => Options(job, i + 1))
  places = choose_places(job, options)
  var groups = job.positions.map(position => Group { position, lifts: [] })
  var unliftable = List<Unliftable>()
  for done, girder in job.girders {
    // The girders before this one are listed, and no others are.
    invariant every listed: Girder {
      times_listed(groups, unliftable, listed)
        == job.girders[..done].count(other => other == listed)
    }

    invariant every group in groups { is_in_order(group, done) }
    invariant every i in 0..done { is_listed_at(groups, unliftable, i + 1, places[i]) }

    Options { best, attempts } = options[done]
    if places[done] is some(place) {
      groups[place].lifts.push(best[place]?.lift else panic("a girder goes where it can be set"))
    } else {
      unliftable.push(Unliftable { step: done + 1, girder, attempts: attempts.sorted_by(rank) })
    }
  }

  Schedule { groups, unliftable, places }
}

// All that was tried at one step, and the best that passes from each position.
data Options { attempts: List<Attempt>, best: List<Attempt?> }

spec fn is_best_from(job: Job, step: Int, position: Position, best: Attempt?) -> Bool {
  attempt = best else return not can_be_set_from(job, step, position)
  attempt.lift.step == step
    and attempt.lift.passes()
    and is_sound(job, position, attempt.lift)
    and is_unbeaten_from(job, attempt.lift, position)
}

spec fn are_options_at(job: Job, step: Int, options: Options) -> Bool {
  options.best.size == job.positions.size
    and every place, best in options.best { is_best_from(job, step, job.positions[place], best) }
}

fn Options.new(job: Job, step: Int) -> Options {
  require 1 <= step <= job.girders.size
  claim are_options_at(job, step, result)

  var options = Options { attempts: [], best: [] }
  for done, position in job.positions {
    invariant options.best.size == done

    attempts = attempts_from(job, step, position)
    options.best.push(best_of(attempts))
    options.attempts.append(attempts)
  }

  options
}

fn choose_places(job: Job, options: [Options]) -> List<Place> {
  proved require options.size == job.girders.size
  proved require every i, offered in options { are_options_at(job, i + 1, offered) }
  claim sets_all_it_can(job, result)
  claim if job.choice == :fewest_setups { has_fewest_setups(job, result) }
  claim every i, place in result {
    if job.choice == :least_of_chart and place is some(at) and options[i].best[at] is some(best) {
      uses_the_least(job, best.lift)
    }
  }

  match job.choice {
    :least_of_chart => options.map(offered => offered.best_place())
    :fewest_setups => setups.fewest(options.map(offered => offered.shares()))
  }
}

spec fn is_least_of(best: [Attempt?], place: Place) -> Bool {
  at = place else return best.all(entry => entry is none)
  at < best.size and best[at] is some(least) and every entry in best {
    if entry is some(other) { uses_no_more(least.lift, other.lift) }
  }
}

spec fn is_rated_pass(lift: Lift) -> Bool {
  lift.passes() and lift.rating.weakest is not none and not lift.rating.is_past_any_chart()
}

fn Options.best_place(self) -> Place {
  proved require every entry in @best {
    if entry is some(attempt) { is_rated_pass(attempt.lift) }
  }

  claim is_least_of(@best, result)

  var found: Place = none
  for place, entry in @best {
    invariant is_least_of(@best[..place], found)

    attempt = entry else continue
    if found is some(earlier) and @best[earlier] is some(rival) and rank(rival) <= rank(attempt) {
      continue
    }

    found = place
  }

  found
}

fn Options.shares(self) -> Shares { @best.map(entry => entry?.lift.rating.usage()) }

fn attempts_from(job: Job, step: Int, position: Position) -> List<Attempt> {
  require 1 <= step <= job.girders.size
  proved require job.positions.has(position)
  claim every attempt in result {
    attempt.lift.step == step and is_sound(job, position, attempt.lift)
  }

  claim every truck in job.trucks {
    breaks_a_tie(job.girders[step - 1], position, truck) or any attempt in result {
      identical(attempt.lift, check(job, position.center, truck, step))
    }
  }

  girder = job.girder_at(step)
  var attempts = List<Attempt>()
  for truck in job.trucks {
    if girder.may_be_set_from(position) and girder.may_come_from(truck) {
      attempts.push(Attempt { position, lift: check(job, position.center, truck, step) })
    }
  }

  attempts
}

fn best_of(attempts: [Attempt]) -> Attempt? {
  proved require every attempt in attempts {
    if attempt.lift.passes() {
      attempt.lift.rating.weakest is not none and not attempt.lift.rating.is_past_any_chart()
    }
  }

  claim if result is some(best) {
    best.lift.passes() and any attempt in attempts { identical(attempt, best) }
  }

  claim every attempt in attempts {
    if attempt.lift.passes() {
      result is some(best) and uses_no_more(best.lift, attempt.lift)
    }
  }

  attempts.filter(attempt => attempt.lift.passes()).min_by(rank)
}

// An attempt is better if it has fewer faults, and then if it uses less of the chart. One that's
// past any chart wasn't swept, so it goes last however few faults it has.
fn rank(attempt: Attempt) -> (Bool, Int, Bool, Usage, Int) {
  Lift { rating, faults, .. } = attempt.lift
  usage = rating.usage()
  (rating.is_past_any_chart(), faults.size, usage is none, usage else 0, rating.far.units)
}

pub fn Schedule.used_groups(self) -> List<Group> {
  // These get the sheets, so no sheet is empty and no lift is left off them.
  claim every group in result { not group.lifts.is_empty() }
  claim result.sum(group => group.lifts.size) == @groups.sum(group => group.lifts.size)
  claim every group in @groups {
    group.lifts.is_empty() or any used in result { identical(used, group) }
  }

  @groups.filter(group => not group.lifts.is_empty())
}

pub fn Schedule.lifted_count(self) -> Int { @groups.sum(group => group.lifts.size) }

pub fn Schedule.setup_count(self) -> Int {
  claim result == setups_in(@places)

  setups.running_count(@places).last() else 0
}

// `set` is none if the girder is unliftable. `begins_setup` has the number of a setup that starts
// with this lift.
pub data Step { number: Int, girder: Girder, set: Attempt?, begins_setup: Int? }

// The whole sequence, in order.
pub fn Schedule.steps(self) -> List<Step> {
  counts = setups.running_count(@places)
  List.filled_by(@places.size, i => {
    number = i + 1
    place = @places[i] else {
      entry = @unliftable.first_where(it => it.step == number) else panic("it's listed at its step")
      return Step { number, girder: entry.girder, set: none, begins_setup: none }
    }

    Group { position, lifts } = @groups[place]
    lift = lifts.first_where(it => it.step == number) else panic("it's listed at its step")
    begins_setup = if i == 0 or counts[i - 1] < counts[i] { counts[i] } else { none }
    Step { number, girder: lift.girder, set: Attempt { position, lift }, begins_setup }
  })
}

// How a girder is set, or for one that can't be, the attempt that came nearest.
pub fn Schedule.attempt_for(self, girder_id: Int) -> Attempt? {
  // A girder that's set is shown with its own lift, from the position that it's listed under.
  spec is_set = any group in @groups { group.lifts.any(lift => lift.girder.id == girder_id) }
  claim if is_set {
    result is some(shown) and shown.lift.girder.id == girder_id and any group in @groups {
      group.position == shown.position and any lift in group.lifts { identical(lift, shown.lift) }
    }
  }

  for group in @groups {
    if group.lifts.first_where(lift => lift.girder.id == girder_id) is some(lift) {
      return Attempt { position: group.position, lift }
    }
  }

  (try @unliftable.first_where(entry => entry.girder.id == girder_id)).attempts.first()
}

// The lift that uses the most of the chart.
pub fn Group.governing(self) -> Lift? {
  claim (result is none) == @lifts.is_empty()
  claim if result is some(most) {
    any lift in @lifts { identical(lift, most) }
  }

  claim if result is some(most) {
    every lift in @lifts { (lift.rating.usage() else 0) <= (most.rating.usage() else 0) }
  }

  @lifts.max_by(lift => lift.rating.usage() else 0)
}

// The id of the first girder that's unliftable, or else of the one that uses the most of the chart.
pub fn Schedule.most_pressing(self) -> Int? {
  if @unliftable.first() is some(entry) { return entry.girder.id }
  @groups
    .filter_map(group => group.governing())
    .max_by(lift => lift.rating.usage() else 0)?.girder.id
}

// The most that any hook load times its reach comes to, rounded up to a kip-foot.
pub fn Group.greatest_moment(self) -> Int {
  // A kip-foot is 1,000 pounds at 10 tenths of a foot.
  claim every lift in @lifts {
    lift.rating.load * lift.rating.far.units <= result * 1000 * 10
  }

  claim @lifts.is_empty() or any lift in @lifts {
    lift.rating.load * lift.rating.far.units > (result - 1) * 1000 * 10
  }

  @lifts.map(lift => (lift.rating.load * lift.rating.far.units).ceil_div(10_000)).max() else 0
}
