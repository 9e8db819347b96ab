// The job that's open, and its schedule.
import ../rules/example
import ../rules/job { Job }
import ../rules/schedule { Schedule }

pub var current: Job = example.alder_creek
pub live plan = Schedule(@current)
