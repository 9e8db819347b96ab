// The load chart as the steps that it's read as, with each lift at its worst moment.
import ../rules/crane { Crane }
import ../rules/lift { Lift }
import ../rules/status { Status }
import ../rules/worst_moment { WorstMoment }

const left = 56.0
const right = 690.0
const top = 20.0
const bottom = 320.0

// An axis runs from zero to a round number that's past every value.
data Axis { step: Int, ticks: Int }

fn Axis.new(most: Int) -> Axis {
  unit = 10.pow(max(most / 8, 1).ilog10())
  step = [1, 2, 5].map(n => n * unit).first_where(it => it * 8 > most) else (10 * unit)
  Axis { step, ticks: most / step + 1 }
}

fn Axis.share(self, value: F64) -> F64 { value / F64(@step * @ticks) }

pub view ChartDiagram(rig: Crane, lifts: [Lift]) {
  live reaches = rig.chart.rows.map(row => row.reach.units) + lifts.map(one => one.rating.far.units)
  live loads = rig.chart.rows.map(row => Int(row.capacity)) + lifts.map(one => one.rating.load)
  live across = Axis((@reaches.max() else 1000) / 10)
  live up = Axis(@loads.max() else 100_000)

  fn x(feet: F64) -> F64 { (left + @across.share(feet) * (right - left)).round_to(1) }
  fn y(pounds: Int) -> F64 {
    (bottom - @up.share(F64(pounds)) * (bottom - top)).round_to(1)
  }

  <svg viewBox="0 0 710 360" role="img" aria-label="The load chart, with each lift's worst moment">
    for i in 0..=@up.ticks {
      <path class="rule" d="M{left} {y(i * @up.step)}H{right}"/>
      <text x={left - 6.0} y={y(i * @up.step) + 4.0} text-anchor="end">
        {(i * @up.step).with_commas()}
      </text>
    }
    for i in 0..=@across.ticks {
      <text x={x(F64(i * @across.step))} y={bottom + 16.0} text-anchor="middle">
        "{i * @across.step}"
      </text>
    }
    <text x={right} y={bottom + 34.0} text-anchor="end">"Reach (ft)"</text>
    <text x={left} y="12">"Load (lb)"</text>
    for i in 1..rig.chart.rows.size {
      (near, far) = (rig.chart.rows[i - 1], rig.chart.rows[i])
      least = rig.chart.weakest(near.reach, far.reach) else continue
      base = "M{x(F64(near.reach))} {bottom}H{x(F64(far.reach))}"
      <path class="charted" d="{base}V{y(least.capacity)}H{x(F64(near.reach))}"/>
      <path class="allowed" d="{base}V{y(rig.allowed_load(least.capacity))}H{x(F64(near.reach))}"/>
    }
    for row in rig.chart.rows key row.reach {
      <rect
        class="chart-row"
        x={x(F64(row.reach)) - 2.0}
        y={y(row.capacity) - 2.0}
        width="4"
        height="4"
      />
    }
    for one in lifts key one.girder.id {
      <circle
        class={Status.of(one).name}
        cx={x(F64(WorstMoment(rig, one).reach))}
        cy={y(one.rating.load)}
        r="5"
      >
        <title>{one.girder.name}</title>
      </circle>
    }
  </svg>
  <p class="muted">
    "Squares are the chart's rows, and the darker steps are what the limit allows. Each dot is a "
    "girder's hook load at its worst moment: "
    <b class="routine">"OK"</b>", "
    <b class="critical">"critical"</b>
    " or "
    <b class="failed">"fails"</b>"."
  </p>
}
