import ./fixtures { at }

fn with_usages(usages: List<Usage?>) -> Spot { Spot { center: at(0, 0), usages } }

fn chosen_from(surveyed: [Spot], steps: Int = cover.step_limit) -> Choice {
  choose(surveyed, [], [], surveyed[0].usages.size, steps)
}

test "more girders come before fewer spots, and fewer spots before a lower share" {
  spots = [
    with_usages([10, none, none]),
    with_usages([none, 10, none]),
    with_usages([90, 90, none]),
    with_usages([80, 89.9, none]),
    with_usages([none, none, 20]),
  ]
  expect chosen_from(spots).spots.sorted_by(spot => spot.usages[0] is none) == [spots[3], spots[4]]
}

// The claim that no choice is better would say nothing if the search always ran out.
test "a search only says that it ran out of steps if it did" {
  spots = [with_usages([10, none]), with_usages([none, 10]), with_usages([90, none])]
  expect not chosen_from(spots).ran_out_of_steps
  expect chosen_from(spots, steps: 1).ran_out_of_steps
}
