// A lift as it's drawn on the plan.
import ../rules/geometry { Vector }
import ../rules/lift { Lift }
import ./shapes { GirderLabel }
import ./svg

// The hook's path from the truck to the bearings.
pub view HookPath(one: Lift, pixel: F64) {
  live path = svg.points(List.filled_by(49, i => one.sweep.hook(F64(i) / 48.0)))

  <polyline class="hook-path" points={@path}/>
  <circle class="landing-point" transform={svg.pinned(one.sweep.hook(1.0), pixel)} r="3"/>
}

// The girder at moments through its lift, which shows the ground that it passes over.
pub view Trail(one: Lift) {
  for step in 0..=60 {
    <Beam one={one} progress={F64(step) / 60.0} class="trail"/>
  }
}

view Beam(one: Lift, progress: F64, ...polyline) {
  beam = one.sweep.beam(progress)
  <polyline points={svg.points([beam.from, beam.to])} stroke-width={F64(one.girder.width)} .../>
}

// The crane's upper works and the hanging girder, at one moment.
pub view Hoisted(one: Lift, progress: F64, footprint: F64, pixel: F64) {
  reach = one.sweep.reach(progress)
  turn = one.sweep.slew(progress).to_degrees() - 90.0

  <Beam one={one} progress={progress} class="hanging"/>
  <GirderLabel girder={one.girder} beam={one.sweep.beam(progress)} pixel={pixel}/>
  <g class="upper-works" transform="translate({svg.pair(Vector.of(one.stand))}) rotate({turn})">
    <g transform="scale({footprint / 10.0})">
      <rect x="-7" y="-2.6" width="11" height="5.2" rx="0.8"/>
      <rect class="counterweight" x="-8.6" y="-3.6" width="3" height="7.2" rx="0.8"/>
    </g>
    <path d="M0-1.7 {reach}-0.7v1.4L0 1.7z"/>
  </g>
  <circle class="hook" transform={svg.pinned(one.sweep.hook(progress), pixel)} r="4.5"/>
}
