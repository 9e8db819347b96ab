// One lift in detail, under the plan.
import icons
import ../rules/crane { Crane, Rating }
import ../rules/lift { Lift }
import ../rules/profile
import ../rules/schedule { Attempt }
import ../rules/status { Status }
import ../rules/worst_moment { Phase, WorstMoment }
import ../state/playback
import ../state/work
import ./icon_button { IconButton }
import ./lift_graph { LiftGraph }
import ./words

pub view LiftPanel() {
  <section class="lift-panel" aria-label="One lift in detail">
    if playback.attempt is some(attempt) {
      <Findings crane={work.current.crane} attempt={attempt}/>
      <div class="player {words.tone(attempt.position)}">
        <LiftGraph crane={work.current.crane} lift={attempt.lift} progress={playback.progress}/>
        <Controls crane={work.current.crane} lift={attempt.lift}/>
      </div>
    } else {
      <p class="waiting muted">
        "Once there's a girder, a truck and a crane position, its lift plays out here."
      </p>
    }
  </section>
}

view Findings(crane: Crane, attempt: Attempt) {
  lift = attempt.lift

  <div class="findings {Status.of(lift).name}">
    <h2>
      "{lift.girder.name} from position {attempt.position.name}, off {lift.truck.name} "
      <span class="status-tag">{Status.of(lift).label}</span>
    </h2>
    <p class="which-step muted">"Step {lift.step} of {work.current.girders.size}"</p>
    <p class="sum muted">
      "Girder {lift.girder.weight.with_commas()} "
      "+ rigging {crane.rigging_for(lift.girder).with_commas()} "
      "+ hook block {crane.hook_block.with_commas()} = "
      <b>{words.pounds(lift.rating.load)}</b>
    </p>
    <dl class="phases">
      worst = WorstMoment(crane, lift).phase
      <PhaseReading
        phase={:pickup}
        worst={worst}
        rating={profile.rating_at(crane, lift, 0.0)}
        crane={crane}
      />
      <PhaseReading
        phase={:swing}
        worst={worst}
        rating={lift.rating}
        crane={crane}
        note={words.swing(lift)}
      />
      <PhaseReading
        phase={:landing}
        worst={worst}
        rating={profile.rating_at(crane, lift, 1.0)}
        crane={crane}
      />
    </dl>
    <p class="outcome">{words.outcome(crane, lift)}</p>
  </div>
}

view PhaseReading(crane: Crane, phase: Phase, worst: Phase, rating: Rating, note: Str = "") {
  <div class.worst={phase == worst}>
    <dt>
      "{phase.label} {note}" if phase == worst { <b>" · worst"</b> }
    </dt>
    <dd class="share">{words.percent(rating.usage())}</dd>
    <dd>{words.reading(crane, rating)}</dd>
  </div>
}

view Controls(crane: Crane, lift: Lift) {
  live now = profile.rating_at(crane, lift, playback.progress)

  <input
    type="range"
    aria-label="Progress of the lift"
    min="0"
    max="1"
    step="0.005"
    value={playback.progress}
    on.input={playback.scrub(value)}
  />
  <div class="controls">
    <IconButton
      icon={if playback.play.running { icons.pause } else { icons.play }}
      label={if playback.play.running { "Pause" } else { "Play the lift" }}
      on.click={if playback.play.running { playback.play.stop() } else { playback.play() }}
    />
    <span class="readout">
      <b>{words.percent(@now.usage())}</b>" · {words.reading(crane, @now)}"
    </span>
    <button class="small ghost" disabled={playback.is_at_worst} on.click={playback.show_worst()}>
      "Worst moment"
    </button>
  </div>
}
