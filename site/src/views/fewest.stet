// What the search for the fewest positions has found.
import ../rules/survey { Proposal }
import ../state/search
import ../state/work

pub view Fewest() {
  <section class="fewest" aria-label="Fewest positions">
    match search.proposal {
      none => <p class="muted">
        <span class="spinner"></span>" Searching for the fewest positions…"
      </p>
      some(found) if found.centers.is_empty() => <p>
        "The search found nowhere that this crane can set a girder from. Check the trucks and the chart."
      </p>
      some(found) => <Found found={found}/>
    }
  </section>
}

view Found(found: Proposal) {
  total = work.saved.girders.size
  is_in_use = work.saved.positions.map(it => it.center) == found.centers
    and work.saved.girders.all(it => it.position is none)

  <p>
    <b>"{found.centers.size.with_noun("position")} might do"</b>
    <span>
      " for {found.lifted_count} of {total.with_noun("girder")}, "
      "at up to {found.worst_usage}% of the chart."
    </span>
  </p>
  <button class="primary small" disabled={is_in_use} on.click={search.adopt()}>
    if is_in_use { "On the plan" } else { "Try it" }
  </button>
}
