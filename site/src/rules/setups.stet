// A setup is a run of consecutive lifts from one crane position.

// Where the crane stands for a step, as an index among the positions. It's none if the girder is
// unliftable, which doesn't break a run.
pub type Place = Size?

// Where the crane made its latest lift, once this many steps are done.
spec fn latest(places: [Place], done: Int) -> Place {
  if not (1 <= done <= places.size) { return none }
  if places[done - 1] is none { latest(places, done - 1) } else { places[done - 1] }
}

// How many times it has been set up by then.
pub spec fn setups_in(places: [Place], done: Int) -> Int {
  if not (1 <= done <= places.size) { return 0 }
  has_moved = places[done - 1] is not none and places[done - 1] != latest(places, done - 1)
  setups_in(places, done - 1) + if has_moved { 1 } else { 0 }
}

// How many setups there have been by the end of each step.
pub fn running_count(places: [Place]) -> List<Int> {
  claim result.size == places.size
  claim every i, count in result { count == setups_in(places, i + 1) }

  var counts = List<Int>(), count = 0, standing: Place = none
  for place in places {
    if place is not none and place != standing { (count, standing) = (count + 1, place) }
    counts.push(count)
  }

  counts
}

expect running_count([none, 0, none, 0, 1, none, 0]) == [0, 1, 1, 1, 2, 2, 3]
