// Reads a job that was saved in the browser or in a file, which someone may have edited by hand.
import json
import ./job { Job }
import ./names

// A field that isn't known refuses the job, since skipping it might leave out a bank or a line.
pub fn read(text: Str) -> Job? {
  claim if result is some(opened) { names.are_unique(opened) }

  var job = json.decode_strict<Job>(text) catch _ { return none }
  if not has_sound_ids(job) { return none }
  names.make_unique(edit job)
  job
}

fn has_sound_ids(job: Job) -> Bool {
  (trucks, positions) = (job.trucks.map(it => it.id), job.positions.map(it => it.id))
  for girder in job.girders {
    if girder.truck is some(id) and not trucks.has(id) { return false }
    if girder.position is some(id) and not positions.has(id) { return false }
  }

  lists = [trucks, positions, job.girders.map(it => it.id), job.hazards.map(it => it.id)]
  lists.all(ids => Set.of(ids).size == ids.size)
}
