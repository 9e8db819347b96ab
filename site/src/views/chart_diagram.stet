// The load chart as the steps that it's read as, with each lift at its worst moment.
import ../rules/crane { Crane }
import ../rules/lift { Lift }
import ../rules/status { Status }
import ../rules/worst_moment { WorstMoment }

const left = 56.0
const right = 690.0
const top = 20.0
const bottom = 320.0

// An axis runs from zero to a round number that's past every value.
data Axis { spacing: Int, ticks: Int }

fn Axis.new(most: Int) -> Axis {
  unit = 10.pow(max(most / 8, 1).ilog10())
  spacing = [1, 2, 5].map(n => n * unit).first_where(it => it * 8 > most) else (10 * unit)
  Axis { spacing, ticks: most / spacing + 1 }
}

fn Axis.share(self, value: F64) -> F64 { value / F64(@spacing * @ticks) }

pub view ChartDiagram(crane: Crane, lifts: [Lift]) {
  live reaches =
    crane.chart.rows.map(row => row.reach.units) + lifts.map(lift => lift.rating.far.units)
  live loads = crane.chart.rows.map(row => Int(row.capacity)) + lifts.map(lift => lift.rating.load)
  live across = Axis((@reaches.max() else 1000) / 10)
  live up = Axis(@loads.max() else 100_000)

  fn x(feet: F64) -> F64 { (left + @across.share(feet) * (right - left)).round_to(1) }
  fn y(pounds: Int) -> F64 {
    (bottom - @up.share(F64(pounds)) * (bottom - top)).round_to(1)
  }

  <svg viewBox="0 0 710 360" role="img" aria-label="The load chart, with each lift's worst moment">
    for i in 0..=@up.ticks {
      <path class="rule" d="M{left} {y(i * @up.spacing)}H{right}"/>
      <text x={left - 6.0} y={y(i * @up.spacing) + 4.0} text-anchor="end">
        {(i * @up.spacing).with_commas()}
      </text>
    }
    for i in 0..=@across.ticks {
      <text x={x(F64(i * @across.spacing))} y={bottom + 16.0} text-anchor="middle">
        "{i * @across.spacing}"
      </text>
    }
    <text x={right} y={bottom + 34.0} text-anchor="end">"Reach (ft)"</text>
    <text x={left} y="12">"Load (lb)"</text>
    for i in 1..crane.chart.rows.size {
      (near, far) = (crane.chart.rows[i - 1], crane.chart.rows[i])
      least = crane.chart.weakest(near.reach, far.reach) else continue
      base = "M{x(F64(near.reach))} {bottom}H{x(F64(far.reach))}"
      <path class="charted" d="{base}V{y(least.capacity)}H{x(F64(near.reach))}"/>
      <path
        class="allowed"
        d="{base}V{y(crane.allowed_load(least.capacity))}H{x(F64(near.reach))}"
      />
    }
    for row in crane.chart.rows key row.reach {
      <rect
        class="chart-row"
        x={x(F64(row.reach)) - 2.0}
        y={y(row.capacity) - 2.0}
        width="4"
        height="4"
      />
    }
    for lift in lifts key lift.girder.id {
      <circle
        class={Status.of(lift).name}
        cx={x(F64(WorstMoment(crane, lift).reach))}
        cy={y(lift.rating.load)}
        r="5"
      >
        <title>{lift.girder.name}</title>
      </circle>
    }
  </svg>
  <p class="muted">
    "Squares are the chart's rows, and the darker steps are what the limit allows. Each dot is a "
    "girder's hook load at its worst moment: "
    <b class="routine">"OK"</b>", "
    <b class="critical">"critical"</b>
    " or "
    <b class="failed">"fails"</b>"."
  </p>
}
