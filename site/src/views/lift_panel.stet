// One lift in detail, under the plan.
import icons
import ../rules/crane { Crane, Rating }
import ../rules/lift { Lift }
import ../rules/profile
import ../rules/schedule { Attempt }
import ../rules/status { Status }
import ../rules/worst_moment { Phase, WorstMoment }
import ../state/playback
import ../state/work
import ./icon_button { IconButton }
import ./lift_graph { LiftGraph }
import ./words

pub view LiftPanel() {
  <section class="lift-panel" aria-label="One lift in detail">
    if playback.attempt is some(attempt) {
      <Findings rig={work.current.crane} attempt={attempt}/>
      <div class="player {words.tone(attempt.position)}">
        <LiftGraph rig={work.current.crane} one={attempt.lift} progress={playback.progress}/>
        <Controls rig={work.current.crane} one={attempt.lift}/>
      </div>
    } else {
      <p class="waiting muted">
        "Once there's a girder, a truck and a crane position, its lift plays out here."
      </p>
    }
  </section>
}

view Findings(rig: Crane, attempt: Attempt) {
  one = attempt.lift

  <div class="findings {Status.of(one).name}">
    <h2>
      "{one.girder.name} from position {attempt.position.name}, off {one.truck.name} "
      <span class="status-tag">{Status.of(one).label}</span>
    </h2>
    <p class="which-step muted">"Step {one.step} of {work.current.girders.size}"</p>
    <p class="sum muted">
      "Girder {one.girder.weight.with_commas()} "
      "+ rigging {rig.rigging_for(one.girder).with_commas()} "
      "+ hook block {rig.hook_block.with_commas()} = "
      <b>{words.pounds(one.rating.load)}</b>
    </p>
    <dl class="phases">
      worst = WorstMoment(rig, one).phase
      <Figure phase={:pickup} worst={worst} rating={profile.rating_at(rig, one, 0.0)} rig={rig}/>
      <Figure phase={:swing} worst={worst} rating={one.rating} rig={rig} note={words.swing(one)}/>
      <Figure phase={:landing} worst={worst} rating={profile.rating_at(rig, one, 1.0)} rig={rig}/>
    </dl>
    <p class="outcome">{words.outcome(rig, one)}</p>
  </div>
}

view Figure(rig: Crane, phase: Phase, worst: Phase, rating: Rating, note: Str = "") {
  <div class.worst={phase == worst}>
    <dt>
      "{phase.label} {note}" if phase == worst { <b>" · worst"</b> }
    </dt>
    <dd class="share">{words.percent(rating.usage())}</dd>
    <dd>{words.reading(rig, rating)}</dd>
  </div>
}

view Controls(rig: Crane, one: Lift) {
  live now = profile.rating_at(rig, one, playback.progress)

  <input
    type="range"
    aria-label="Progress of the lift"
    min="0"
    max="1"
    step="0.005"
    value={playback.progress}
    on.input={playback.scrub(value)}
  />
  <div class="controls">
    <IconButton
      icon={if playback.play.running { icons.pause } else { icons.play }}
      label={if playback.play.running { "Pause" } else { "Play the lift" }}
      on.click={if playback.play.running { playback.play.stop() } else { playback.play() }}
    />
    <span class="readout"><b>{words.percent(@now.usage())}</b>" · {words.reading(rig, @now)}"</span>
    <button class="small ghost" disabled={playback.is_at_worst} on.click={playback.show_worst()}>
      "Worst moment"
    </button>
  </div>
}
