// The lift that's being looked at, and how far through it the girder is.
import ../rules/schedule { Attempt }
import ../rules/worst_moment { WorstMoment }
import ./selection
import ./work

const play_time_ms = 4000.0

// Until a girder is chosen, this is the one that most needs a look.
pub live attempt: Attempt? =
  work.schedule.attempt_for(try (selection.girder_id else work.schedule.most_pressing()))

// It rests at the worst moment until it's played or scrubbed.
var scrubbed: F64? = none

live worst = @attempt.map(shown => WorstMoment(work.current.crane, shown.lift))

pub live progress = @scrubbed else @worst?.progress else 0.0
pub live is_at_worst = @scrubbed is none

live girder_id = @attempt?.lift.girder.id

task rewind {
  restart on @girder_id

  show_worst()
}

pub fn show_worst() {
  play.stop()
  @scrubbed = none
}

pub fn scrub(to: F64) {
  play.stop()
  @scrubbed = to
}

pub action play() {
  skip if running

  from = if @scrubbed is some(paused_at) and paused_at < 1.0 { paused_at } else { 0.0 }
  @scrubbed = from
  started = await Window.next_frame()
  while @progress < 1.0 {
    now = await Window.next_frame()
    @scrubbed = min(from + (now - started) / play_time_ms, 1.0)
  }
}
