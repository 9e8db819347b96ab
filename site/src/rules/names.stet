// No two girders, trucks, positions or hazards share a name, ignoring case and outer spaces.
import unicode { name_key }
import ./crane { Crane }
import ./job { Girder, Hazard, Job, Position, Truck }
import ./units { Name }

spec fn all_differ(names: [Name]) -> Bool {
  every later in 0..names.size {
    every earlier in 0..later { name_key(names[earlier]) != name_key(names[later]) }
  }
}

pub spec fn are_unique(plan: Job) -> Bool {
  all_differ(plan.girders.map(it => it.name))
    and all_differ(plan.trucks.map(it => it.name))
    and all_differ(plan.positions.map(it => it.name))
    and all_differ(plan.hazards.map(it => it.name))
}

pub fn is_in_use(names: [Name], name: Str) -> Bool {
  wanted = name_key(name)
  names.any(other => name_key(other) == wanted)
}

pub fn has_repeat(plan: Job) -> Bool {
  claim result == not are_unique(plan)

  repeats(plan.girders.map(it => it.name))
    or repeats(plan.trucks.map(it => it.name))
    or repeats(plan.positions.map(it => it.name))
    or repeats(plan.hazards.map(it => it.name))
}

fn repeats(names: [Name]) -> Bool {
  claim result == not all_differ(names)

  var seen = Set<Text>()
  for name in names {
    if not seen.add(name_key(name)) { return true }
  }

  false
}

const unnamed: Name = "?"

// The same job with one name for everything, so that two jobs can be compared apart from their
// names.
pub fn erased(take plan: Job) -> Job {
  claim result.crane == Crane { ..plan.crane, name: "" } and result.choice == plan.choice
  claim result.girders == plan.girders.map(it => Girder { ..it, name: unnamed })
  claim result.trucks == plan.trucks.map(it => Truck { ..it, name: unnamed })
  claim result.positions == plan.positions.map(it => Position { ..it, name: unnamed })
  claim result.hazards == plan.hazards.map(it => Hazard { ..it, name: unnamed })

  (plan.title, plan.crane.name) = ("", "")
  for edit girder in plan.girders { girder.name = unnamed }
  for edit truck in plan.trucks { truck.name = unnamed }
  for edit position in plan.positions { position.name = unnamed }
  for edit hazard in plan.hazards { hazard.name = unnamed }
  plan
}

// Adds a number to each name that an earlier thing of its kind has.
pub fn make_unique(edit plan: Job) {
  claim are_unique(plan)

  girders = numbered(plan.girders.map(it => it.name))
  for i, edit girder in plan.girders { girder.name = girders[i] }
  trucks = numbered(plan.trucks.map(it => it.name))
  for i, edit truck in plan.trucks { truck.name = trucks[i] }
  positions = numbered(plan.positions.map(it => it.name))
  for i, edit position in plan.positions { position.name = positions[i] }
  hazards = numbered(plan.hazards.map(it => it.name))
  for i, edit hazard in plan.hazards { hazard.name = hazards[i] }
}

// An ending isn't free if a later thing has it, since that one would then have to be renamed too.
fn numbered(names: [Name]) -> List<Name> {
  claim result.size == names.size and all_differ(result)

  original = Set.of(names.map(name => name_key(name)))
  var given = List<Name>(), seen = Set<Text>()
  for name in names {
    invariant all_differ(given)
    invariant every earlier in given { seen.has(name_key(earlier)) }

    var free: Name = name, number = 1
    while seen.has(name_key(free)) or (number > 1 and original.has(name_key(free))) {
      number += 1
      free = "{unicode.trim(name)} ({number})"
    }

    _ = seen.add(name_key(free))
    given.push(free)
  }

  given
}
