// No two girders, trucks, positions or hazards share a name, ignoring case and outer spaces.
import unicode { name_key }
import ./job { Job }
import ./units { Name }

spec fn all_differ(names: [Name]) -> Bool {
  every later in 0..names.size {
    every earlier in 0..later { name_key(names[earlier]) != name_key(names[later]) }
  }
}

pub spec fn are_unique(plan: Job) -> Bool {
  all_differ(plan.girders.map(it => it.name))
    and all_differ(plan.trucks.map(it => it.name))
    and all_differ(plan.positions.map(it => it.name))
    and all_differ(plan.hazards.map(it => it.name))
}
