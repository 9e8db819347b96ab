// Searches for the fewest positions in the background, whenever the job changes.
import worker
import ../rules/additions
import ../rules/job { Job }
import ../rules/names
import ../rules/proposal { Proposal, propose }
import ../rules/spot { Spot }
import ../rules/survey { Grid, Strip }
import ./selection
import ./work

pub data Surveyed { job: Job, spacing: F64, strips: List<Strip> }

// Each result keeps what it was worked out from, so that an outdated one is never shown or used.
var last_survey: Frozen<Surveyed>? = none
var last_proposal: (Job, Proposal)? = none

// The worker's script couldn't be loaded.
pub var is_unavailable = false

// No name can change what's found, so the search never sees them.
live nameless = names.erased(work.saved)

// The survey is the slow part, and neither the crane positions nor how they're chosen changes it.
live job_to_survey = without_positions(@nameless)

pub live surveyed: Frozen<Surveyed>? = if @last_survey?.job == @job_to_survey {
  @last_survey
} else {
  none
}

pub live proposal: Proposal? = if @last_proposal is some((source, found)) and source == @nameless {
  found
} else {
  none
}

fn without_positions(take job: Job) -> Job {
  additions.replace_positions(edit job, [])
  Job { ..job, choice: :least_of_chart }
}

// A long bridge takes seconds, so a worker does the searching and keeps the spots. It lasts as long
// as the page, since a new one would need the network.
task look {
  var kept = await worker.keep(() => List<Spot>()) else {
    @is_unavailable = true
    return
  }

  loop {
    await sleep(200ms)
    await search_while_unchanged(edit kept, copy @job_to_survey)
  }
}

fn search_while_unchanged(edit kept: worker.Kept<List<Spot>>, take job: Job) {
  grid = Grid(job)
  var strips = List<Strip>()
  await kept.run(spots => spots.clear())
  for row in 0..grid.rows {
    if @job_to_survey != job { return }
    strips.append(await kept.run(spots => {
      found = grid.survey_row(job, row)
      spots.extend(found)
      grid.strips(found)
    }))
  }

  @last_survey = Frozen.of(Surveyed { job, spacing: grid.spacing, strips })
  while @job_to_survey == job {
    asked = copy @nameless
    @last_proposal = (asked, await kept.run(spots => propose(asked, spots)))
    await until @nameless != asked
  }
}

pub fn adopt() {
  centers = @proposal?.centers else return
  selection.pick(none)
  work.change(it => additions.replace_positions(edit it, centers))
}
