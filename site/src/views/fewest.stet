// What the search for the fewest positions has found.
import ../rules/proposal { Proposal }
import ../rules/survey { finest_spacing }
import ../state/search
import ../state/work

pub view Fewest() {
  <section class="fewest" aria-label="Fewest positions">
    match search.proposal {
      none if search.is_unavailable => <p>
        "The search couldn't start. Reload the page to try again."
      </p>
      none => <p class="muted">
        <span class="spinner"></span>" Searching for the fewest positions…"
      </p>
      some(found) if found.centers.is_empty() => <p>
        "The search found nowhere that this crane can set a girder from. Check the trucks and the chart."
        <Coarseness/>
      </p>
      some(found) => <Found found={found}/>
    }
  </section>
}

view Found(found: Proposal) {
  total = work.saved.girders.size
  is_in_use = work.saved.positions.map(it => it.center) == found.centers
    and work.saved.girders.all(it => it.position is none)

  <p>
    <b>"{found.centers.size.with_noun("position")} might do"</b>
    <span>
      " for {found.lifted_count} of {total.with_noun("girder")}, "
      "in {found.setup_count.with_noun("setup")}, at up to {found.worst_usage}% of the chart."
    </span>
    <Coarseness/>
  </p>
  <button class="primary small" disabled={is_in_use} on.click={search.adopt()}>
    if is_in_use { "On the plan" } else { "Try it" }
  </button>
}

view Coarseness() {
  spacing = search.surveyed?.spacing else return

  if spacing > finest_spacing {
    <small class="coarse">
      " The search was coarser than usual, with spots {spacing} ft apart instead of {finest_spacing} ft, so it may have missed a better plan."
    </small>
  }
}
