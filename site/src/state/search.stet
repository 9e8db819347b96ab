// Searches for the fewest positions in the background, whenever the job changes.
import ../rules/additions
import ../rules/job { Job }
import ../rules/survey { Grid, Proposal, Spot }
import ./selection
import ./work

pub data Surveyed { site: Job, step: F64, spots: List<Spot> }

// Each result keeps what it was worked out from, so that an outdated one is never shown or used.
var last_survey: Frozen<Surveyed>? = none
var last_proposal: (Job, Proposal)? = none

// The survey is the slow part, and moving a crane position doesn't change it.
live site = without_positions(work.saved)

pub live surveyed: Frozen<Surveyed>? = if @last_survey?.site == @site { @last_survey } else { none }

pub live proposal: Proposal? = if @last_proposal is some((source, found)) and source == work.saved {
  found
} else {
  none
}

fn without_positions(take bare: Job) -> Job {
  additions.replace_positions(edit bare, [])
  bare
}

task look {
  restart on work.saved

  await sleep(200ms)
  if @surveyed is none { @last_survey = Frozen.of(await survey_site(copy @site)) }
  ground = @surveyed else return
  @last_proposal = (work.saved, survey.propose(work.saved, ground.spots))
}

// It pauses after each row, so that the page stays responsive.
fn survey_site(take bare: Job) -> Surveyed {
  grid = Grid(bare)
  var spots = List<Spot>()
  for row in 0..grid.rows {
    spots.append(grid.survey_row(bare, row))
    await sleep(1ms)
  }

  Surveyed { site: bare, step: grid.step, spots }
}

pub fn adopt() {
  centers = @proposal?.centers else return
  selection.pick(none)
  work.change(it => additions.replace_positions(edit it, centers))
}
