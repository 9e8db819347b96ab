// Every girder, under its crane position or under "Unliftable".
import icons { Icon }
import ../rules/job { Girder }
import ../rules/lift { Lift }
import ../rules/schedule { Group, Unliftable }
import ../rules/status { Status }
import ../state/playback
import ../state/selection
import ../state/work
import ./words

pub view LiftList() {
  if not work.schedule.unliftable.is_empty() {
    <section class="group unliftable">
      <h3><Icon name={icons.triangle_alert}/>"Unliftable"</h3>
      <ul>
        for entry in work.schedule.unliftable key entry.girder.id { <UnliftableRow entry={entry}/> }
      </ul>
    </section>
  }
  for group in work.schedule.groups key group.position.id { <PositionGroup group={group}/> }
}

view Row(girder: Girder, status: Status, children: view()) {
  <li>
    <button
      class="plain lift-row {status.name}"
      aria-current={playback.attempt?.lift.girder.id == girder.id}
      on.mousedown={await selection.press_row(:girder(girder.id), event)}
      on.click={selection.pick(:girder(girder.id))}
    >
      <b>{girder.name}</b>
      children()
    </button>
  </li>
}

view UnliftableRow(entry: Unliftable) {
  <Row girder={entry.girder} status={:failed}>
    <span class="reason">{words.reasons(work.current, entry).first() else ""}</span>
  </Row>
}

view PositionGroup(group: Group) {
  <section class="group {words.tone(group.position)}">
    <h3>
      <span class="dot"></span>
      "Position {group.position.name}"
    </h3>
    if group.lifts.is_empty() {
      <p class="muted">{words.why_idle(work.current, group.position)}</p>
    }
    <ul>
      for lift in group.lifts key lift.girder.id { <LiftRow lift={lift}/> }
    </ul>
  </section>
}

view LiftRow(lift: Lift) {
  <Row girder={lift.girder} status={Status.of(lift)}>
    <span class="muted">{words.worst_moment(work.current.crane, lift)}</span>
    <span class="gauge"><span style.width="{F64(lift.rating.usage() else 0)}%"></span></span>
    <span class="usage">{words.percent(lift.rating.usage())}</span>
  </Row>
}
