// Every girder, under its crane position or under "Unliftable".
import icons { Icon }
import ../rules/lift { Lift }
import ../rules/schedule { Group, Unliftable }
import ../state/work
import ./words

pub view LiftList() {
  if not work.plan.unliftable.is_empty() {
    <section class="group unliftable">
      <h3><Icon name={icons.triangle_alert}/>"Unliftable"</h3>
      <ul>
        for entry in work.plan.unliftable key entry.girder.id { <UnliftableRow entry={entry}/> }
      </ul>
    </section>
  }
  for group in work.plan.groups key group.position.id { <PositionGroup group={group}/> }
}

view UnliftableRow(entry: Unliftable) {
  <li>
    <div class="lift-row">
      <b>{entry.girder.name}</b>
      <span class="reason">{words.reasons(work.current, entry).first() else ""}</span>
    </div>
  </li>
}

view PositionGroup(group: Group) {
  <section class="group {words.tone(group.position)}">
    <h3>
      <span class="dot"></span>
      "Position {group.position.name}"
    </h3>
    if group.lifts.is_empty() {
      <p class="muted">{words.why_idle(work.current, group.position)}</p>
    }
    <ul>
      for one in group.lifts key one.girder.id { <LiftRow one={one}/> }
    </ul>
  </section>
}

view LiftRow(one: Lift) {
  live worst = one.worst_moment(work.current.crane)

  <li>
    <div class="lift-row {one.status().name}">
      <b>{one.girder.name}</b>
      <span class="muted">"{words.feet(@worst.reach)} at {@worst.phase.name}"</span>
      <span class="gauge"><span style.width="{F64(one.rating.usage() else 0)}%"></span></span>
      <span class="usage">{words.percent(one.rating.usage())}</span>
    </div>
  </li>
}
