// The chart's capacity through one lift, against its hook load.
import ../rules/crane { Crane }
import ../rules/lift { Lift }
import ../rules/profile

pub view LiftGraph(crane: Crane, lift: Lift, progress: F64) {
  live stretches = profile.stretches(crane, lift)
  live most = max(@stretches.filter_map(it => it.capacity).max() else 0, lift.rating.load)

  // The drawing is 100 units each way, and its tallest figure takes 90 of them.
  fn height(weight: Int) -> F64 { (F64(weight) / F64(@most) * 90.0).round_to(1) }

  <svg
    viewBox="0 0 100 100"
    preserveAspectRatio="none"
    role="img"
    aria-label="Capacity and hook load, from pickup to landing"
  >
    for i, stretch in @stretches key i {
      (x, width) = (stretch.from * 100.0, (stretch.to - stretch.from) * 100.0)
      if stretch.capacity is some(capacity) {
        allowed = crane.allowed_load(capacity)
        <g class.over={allowed < lift.rating.load}>
          <rect
            class="charted"
            x={x}
            width={width}
            y={100.0 - height(capacity)}
            height={height(capacity)}
          />
          <rect
            class="allowed"
            x={x}
            width={width}
            y={100.0 - height(allowed)}
            height={height(allowed)}
          />
        </g>
      } else {
        <rect class="off-chart" x={x} width={width} height="100"/>
      }
    }
    <path class="load" d="M0 {100.0 - height(lift.rating.load)}h100"/>
    <path class="now" d="M{progress * 100.0} 0v100"/>
  </svg>
  <p class="legend">
    <span class="charted">"Chart"</span>
    <span class="allowed">"Allowed ({crane.allowed_percent}%)"</span>
    <span class="load">"Hook load"</span>
  </p>
}
