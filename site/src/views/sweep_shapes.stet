// A lift as it's drawn on the plan.
import ../rules/geometry { Vector }
import ../rules/lift { Lift }
import ./shapes { GirderLabel }
import ./svg

// The hook's path from the truck to the bearings.
pub view HookPath(lift: Lift, pixel: F64) {
  live path = svg.points(List.filled_by(49, i => lift.sweep.hook(F64(i) / 48.0)))

  <polyline class="hook-path" points={@path}/>
  <circle class="landing-point" transform={svg.pinned(lift.sweep.hook(1.0), pixel)} r="3"/>
}

// The girder at moments through its lift, which shows the ground that it passes over.
pub view Trail(lift: Lift) {
  for i in 0..=60 {
    <Beam lift={lift} progress={F64(i) / 60.0} class="trail"/>
  }
}

view Beam(lift: Lift, progress: F64, ...polyline) {
  beam = lift.sweep.beam(progress)
  <polyline points={svg.points([beam.from, beam.to])} stroke-width={F64(lift.girder.width)} .../>
}

// The crane's upper works and the hanging girder, at one moment.
pub view Hoisted(lift: Lift, progress: F64, footprint: F64, pixel: F64) {
  reach = lift.sweep.reach(progress)
  turn = lift.sweep.slew(progress).to_degrees() - 90.0

  <Beam lift={lift} progress={progress} class="hanging"/>
  <GirderLabel girder={lift.girder} beam={lift.sweep.beam(progress)} pixel={pixel}/>
  <g class="upper-works" transform="translate({svg.pair(Vector.of(lift.stand))}) rotate({turn})">
    <g transform="scale({footprint / 10.0})">
      <rect x="-7" y="-2.6" width="11" height="5.2" rx="0.8"/>
      <rect class="counterweight" x="-8.6" y="-3.6" width="3" height="7.2" rx="0.8"/>
    </g>
    <path d="M0-1.7 {reach}-0.7v1.4L0 1.7z"/>
  </g>
  <circle class="hook" transform={svg.pinned(lift.sweep.hook(progress), pixel)} r="4.5"/>
}
