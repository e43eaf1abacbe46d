// Scores how well a draft's inspections are staggered.
part of draft

fn Draft.share_left(self, setting: Setting, aircraft: Size) -> F64 {
  proved require @has_fleet_of(setting) and aircraft < @logbooks.size

  setting.academy.fleet[aircraft].share_of_interval(@logbooks[aircraft].minutes_left())
}

// The aircraft that count in the stagger, starting with the one that's nearest its inspection.
fn Draft.ranking(self, setting: Setting, weights: [F64]) -> List<Size> {
  proved require @has_fleet_of(setting) and weights.size == @logbooks.size
  claim every aircraft in result { aircraft < @logbooks.size }

  var ranking = List<Size>()
  for aircraft, weight in weights {
    if weight > 0.0 { ranking.push(aircraft) }
  }

  ranking.sort_by(aircraft => @share_left(setting, aircraft))
  ranking
}

// In a staggered fleet, the shares of their intervals that the aircraft have left are spread evenly
// from 0 to 1. This gives each aircraft the share that suits its rank, and takes up as much of
// that range as its weight calls for.
fn Draft.targets(self, setting: Setting, weights: [F64]) -> List<F64> {
  proved require @has_fleet_of(setting) and weights.size == @logbooks.size
  claim result.size == @logbooks.size

  total = weights.sum()
  var targets = List.filled_by(@logbooks.size, aircraft => @share_left(setting, aircraft))
  var below = 0.0
  for aircraft in @ranking(setting, weights) {
    targets[aircraft] = (below + weights[aircraft] / 2.0) / total
    below += weights[aircraft]
  }

  targets
}

// This is 0 for a perfectly staggered fleet, and grows as inspections bunch up.
pub fn Draft.bunching(self, setting: Setting, day: Day) -> F64 {
  proved require @has_fleet_of(setting) and is_in_term(setting.academy, day)

  weights = setting.weights_on(day)
  var total = 0.0
  for aircraft, target in @targets(setting, weights) {
    total += weights[aircraft] * (@share_left(setting, aircraft) - target).powi(2)
  }

  total
}
