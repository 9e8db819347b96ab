// Searches for the fewest positions in the background, whenever the job changes.
import worker
import ../rules/additions
import ../rules/job { Job }
import ../rules/names
import ../rules/proposal { Proposal, propose }
import ../rules/spot { Spot }
import ../rules/survey { Grid, Strip }
import ./selection
import ./work

pub data Surveyed { site: Job, step: F64, strips: List<Strip> }

// Each result keeps what it was worked out from, so that an outdated one is never shown or used.
var last_survey: Frozen<Surveyed>? = none
var last_proposal: (Job, Proposal)? = none

// The worker's script couldn't be loaded.
pub var is_unavailable = false

// No name can change what's found, so the search never sees them.
live nameless = names.erased(work.saved)

// The survey is the slow part, and neither the crane positions nor how they're chosen changes it.
live site = without_positions(@nameless)

pub live surveyed: Frozen<Surveyed>? = if @last_survey?.site == @site { @last_survey } else { none }

pub live proposal: Proposal? = if @last_proposal is some((source, found)) and source == @nameless {
  found
} else {
  none
}

fn without_positions(take bare: Job) -> Job {
  additions.replace_positions(edit bare, [])
  Job { ..bare, choice: :least_of_chart }
}

// A long bridge takes seconds, so a worker does the searching and keeps the spots. It lasts as long
// as the page, since a new one would need the network.
task look {
  var kept = await worker.keep(() => List<Spot>()) else {
    @is_unavailable = true
    return
  }

  loop {
    await sleep(200ms)
    await search_while_unchanged(edit kept, copy @site)
  }
}

fn search_while_unchanged(edit kept: worker.Kept<List<Spot>>, take bare: Job) {
  grid = Grid(bare)
  var strips = List<Strip>()
  await kept.run(spots => spots.clear())
  for row in 0..grid.rows {
    if @site != bare { return }
    strips.append(await kept.run(spots => {
      found = grid.survey_row(bare, row)
      spots.extend(found)
      grid.strips(found)
    }))
  }

  @last_survey = Frozen.of(Surveyed { site: bare, step: grid.step, strips })
  while @site == bare {
    asked = copy @nameless
    @last_proposal = (asked, await kept.run(spots => propose(asked, spots)))
    await until @nameless != asked
  }
}

pub fn adopt() {
  centers = @proposal?.centers else return
  selection.pick(none)
  work.change(it => additions.replace_positions(edit it, centers))
}
