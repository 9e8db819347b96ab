// The printed sheets: a summary, and then one for each position that sets a girder.
import icons { Icon }
import locale
import ../rules/footing
import ../rules/schedule { Group }
import ../rules/status { critical_usage }
import ../state/work
import ./sequence_table { SequenceTable }
import ./sheet_plan { SheetPlan }
import ./sheet_table { SheetTable }
import ./words

pub view Sheets() {
  <div class="sheets">
    <div class="print-bar">
      <span>"A summary, and then a sheet for each position that sets a girder."</span>
      <button class="primary" on.click={Window.print()}><Icon name={icons.printer}/>"Print"</button>
    </div>
    <Sheet number={1} title="Summary"><Summary/></Sheet>
    for i, group in work.schedule.used_groups() key group.position.id {
      <Sheet number={i + 2} title="Crane position {group.position.name}">
        <Lifts group={group}/>
      </Sheet>
    }
  </div>
}

view Sheet(number: Int, title: Str, children: view()) {
  var today = locale.local_date(Clock.now())

  <article class="lift-sheet light" id="sheet-{number}">
    <div class="on-every-page">
      <header>
        <div class="titles"><p>{work.saved.title}</p><h2>{title}</h2></div>
        <p class="stamp"><b>"Preliminary,"</b>" not for construction"</p>
      </header>
    </div>
    <div class="contents">
      children()
      <Basis/>
      <footer>
        <span>"Prepared by"</span>
        <span>"Checked by"</span>
        <span>
          if @today is some(day) { {locale.date(day)} }
        </span>
        <b>"Sheet {number} of {work.schedule.used_groups().size + 1}"</b>
      </footer>
    </div>
  </article>
}

view Summary() {
  <SheetPlan group={none}/>
  <h3>{words.verdict(work.schedule)}</h3>
  <dl class="assignments">
    for group in work.schedule.groups key group.position.id {
      names = group.lifts.map(lift => lift.girder.name).join(", ")
      <dt>"Position {group.position.name}"</dt>
      <dd>
        if names.is_empty() { {words.why_idle(work.saved, group.position)} } else { {names} }
      </dd>
    }
    for entry in work.schedule.unliftable key entry.girder.id {
      <dt class="unliftable">"Unliftable: {entry.girder.name}"</dt>
      <dd>
        for i, reason in words.reasons(work.saved, entry) key i { <p>{reason}</p> }
      </dd>
    }
  </dl>
  if not work.saved.girders.is_empty() {
    <section class="erection-order">
      <h3>"Erection order"</h3>
      <p>"Positions are chosen by: {work.saved.choice.label}."</p>
      <SequenceTable steps={work.schedule.steps()}/>
    </section>
  }
}

view Lifts(group: Group) {
  (crane, center) = (work.saved.crane, group.position.center)
  governing = group.governing() else return

  <SheetPlan group={group}/>
  <h3>
    "{governing.girder.name} governs, using {words.percent(governing.rating.usage())} of the chart"
  </h3>
  <p class="setting-out">
    "The center pin is at east {words.feet(center.east)}, north {words.feet(center.north)}. "
    "The greatest load moment is {group.greatest_moment().with_commas()} kip-ft."
  </p>
  if footing.first_on_footprint(work.saved.girders, crane, center) is some(obstacle) {
    <p class="leave">"Leave before step {obstacle.step}, when {obstacle.girder} lands here."</p>
  }
  <SheetTable crane={crane} lifts={group.lifts}/>
  if not work.schedule.unliftable.is_empty() {
    <p class="unliftable">
      "This job has {work.schedule.unliftable.size.with_noun("unliftable girder")}. See sheet 1."
    </p>
  }
}

// Every sheet repeats this, since it may be handed on alone.
view Basis() {
  crane = work.saved.crane

  <dl class="basis">
    <dt>"Crane"</dt>
    <dd>
      if not crane.name.is_blank() { "{crane.name}. " }
      "Footprint radius {words.feet(crane.footprint)}. Lifts are limited to {crane.allowed_percent}% of the chart, "
      "and are marked critical over {critical_usage}%."
    </dd>
    <dt>"Hook load"</dt>
    <dd>
      (rigging, hook_block) = (words.pounds(crane.rigging), words.pounds(crane.hook_block))
      if work.saved.has_rigging_change() {
        "The girder, plus its own rigging and {hook_block} for the hook block. "
        "Its rigging is the job's {rigging} plus any change for that girder."
      } else {
        "The girder, plus {rigging} of rigging and {hook_block} for the hook block."
      }
    </dd>
    <dt>"Chart"</dt>
    <dd>
      <ul class="chart">
        for row in crane.chart.rows key row.reach {
          <li>"{words.feet(row.reach)}: {words.pounds(row.capacity)}"</li>
        }
      </ul>
      "A reach between two rows uses the lower capacity. A reach past either end fails."
    </dd>
    <dt>"Kept clear"</dt>
    <dd>
      margins = work.saved.hazards.map(it => "{words.feet(it.margin)} from {it.name}")
      if margins.is_empty() {
        "No banks, water or lines were entered."
      } else {
        "{margins.join(", ")}."
      }
    </dd>
    <dt>"Assumed"</dt>
    <dd>
      "Girders are set in the order of their steps, and every earlier one is in place, even if it's unliftable here. The boom and the load may pass over them. One crane picks each girder at its middle. Reach, slew and the girder's angle to the boom change steadily. The girder is turned so that neither end passes under the boom, even if that's the longer way. Clearances are measured in plan."
    </dd>
    <dt>"Not checked"</dt>
    <dd>
      "Ground bearing, trucks' clearance from lines, wind, boom length and headroom, girder stability, access, the crane's route between positions, the boom's and the load's clearance over girders in place, and clashes with other trucks."
    </dd>
  </dl>
}
