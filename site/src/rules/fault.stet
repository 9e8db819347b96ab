// The reasons that a lift can fail.
import ./job { Hazard }

// A girder that's in the way, and the step at which it lands.
pub data Obstacle { girder: Text, step: Int }

pub type Fault =
  | stands_near(Hazard)
  | stands_on_bridge(Obstacle)
  | stands_on_truck
  | truck_stands_near(Hazard)
  | truck_stands_on_bridge(Obstacle)
  | fails_chart
  | strikes_crane
  | fouls_line(Hazard)
