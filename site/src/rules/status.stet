// How a lift is marked, on the screen and on the sheets.
import ./crane { Usage }
import ./lift { Lift }

// Many owners call a lift critical, and ask for more care, above this share of the chart.
pub const critical_usage: Usage = 75

pub table Status | label: Str {
  routine        | "OK"
  critical       | "Critical"
  failed         | "Fails"
}

pub fn Status.of(lift: Lift) -> Status {
  claim (result == :failed) == not lift.faults.is_empty()
  claim if lift.faults.is_empty() and lift.rating.weakest is some(least) {
    (result == :critical) == (lift.rating.load * 100 > least.capacity * 75)
  }

  if not lift.passes() { return :failed }
  if lift.rating.usage() is some(usage) and usage > critical_usage { :critical } else { :routine }
}
