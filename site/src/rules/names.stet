// No two girders, trucks, positions or hazards share a name, ignoring case and outer spaces.
import unicode { name_key }
import ./crane { Crane }
import ./job { Girder, Hazard, Job, Position, Truck }
import ./units { Name }

spec fn all_differ(names: [Name]) -> Bool {
  every later in 0..names.size {
    every earlier in 0..later { name_key(names[earlier]) != name_key(names[later]) }
  }
}

pub spec fn are_unique(job: Job) -> Bool {
  all_differ(job.girders.map(it => it.name))
    and all_differ(job.trucks.map(it => it.name))
    and all_differ(job.positions.map(it => it.name))
    and all_differ(job.hazards.map(it => it.name))
}

pub fn is_in_use(names: [Name], name: Str) -> Bool {
  wanted = name_key(name)
  names.any(other => name_key(other) == wanted)
}

pub fn has_repeat(job: Job) -> Bool {
  claim result == not are_unique(job)

  repeats(job.girders.map(it => it.name))
    or repeats(job.trucks.map(it => it.name))
    or repeats(job.positions.map(it => it.name))
    or repeats(job.hazards.map(it => it.name))
}

fn repeats(names: [Name]) -> Bool {
  claim result == not all_differ(names)

  var seen = Set<Text>()
  for name in names {
    if not seen.add(name_key(name)) { return true }
  }

  false
}

const unnamed: Name = "?"

// The same job with one name for everything, so that two jobs can be compared apart from their
// names.
pub fn erased(take job: Job) -> Job {
  claim result.crane == Crane { ..job.crane, name: "" } and result.choice == job.choice
  claim result.girders == job.girders.map(it => Girder { ..it, name: unnamed })
  claim result.trucks == job.trucks.map(it => Truck { ..it, name: unnamed })
  claim result.positions == job.positions.map(it => Position { ..it, name: unnamed })
  claim result.hazards == job.hazards.map(it => Hazard { ..it, name: unnamed })

  (job.title, job.crane.name) = ("", "")
  for edit girder in job.girders { girder.name = unnamed }
  for edit truck in job.trucks { truck.name = unnamed }
  for edit position in job.positions { position.name = unnamed }
  for edit hazard in job.hazards { hazard.name = unnamed }
  job
}

// Adds a number to each name that an earlier thing of its kind has.
pub fn make_unique(edit job: Job) {
  claim are_unique(job)

  girders = numbered(job.girders.map(it => it.name))
  for i, edit girder in job.girders { girder.name = girders[i] }
  trucks = numbered(job.trucks.map(it => it.name))
  for i, edit truck in job.trucks { truck.name = trucks[i] }
  positions = numbered(job.positions.map(it => it.name))
  for i, edit position in job.positions { position.name = positions[i] }
  hazards = numbered(job.hazards.map(it => it.name))
  for i, edit hazard in job.hazards { hazard.name = hazards[i] }
}

// An ending isn't free if a later thing has it, since that one would then have to be renamed too.
fn numbered(names: [Name]) -> List<Name> {
  claim result.size == names.size and all_differ(result)

  original = Set.of(names.map(name => name_key(name)))
  var given = List<Name>(), seen = Set<Text>()
  for name in names {
    invariant all_differ(given)
    invariant every earlier in given { seen.has(name_key(earlier)) }

    var free: Name = name, number = 1
    while seen.has(name_key(free)) or (number > 1 and original.has(name_key(free))) {
      number += 1
      free = "{unicode.trim(name)} ({number})"
    }

    _ = seen.add(name_key(free))
    given.push(free)
  }

  given
}
