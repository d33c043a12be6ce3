// The best that the player has done on each route.
import json { Json }
import ./report { Report, Ribbon }
import ./routes { Route }

// The ribbons needn't all have been won in the same parade.
pub data Best { seconds: Int, scrapes: Int, ribbons: List<Ribbon> }
pub Best is Json

pub data Records { mill: Best? = none, market: Best? = none, chapel: Best? = none }
pub Records is Json

pub fn Records.best(self, route: Route) -> Best? {
  match route {
    :mill => @mill
    :market => @market
    :chapel => @chapel
  }
}

pub fn Records.add(edit self, report: Report) {
  before = @best(report.route)
    else Best { seconds: report.seconds, scrapes: report.entries.size, ribbons: [] }
  after = Best {
    seconds: min(before.seconds, report.seconds),
    scrapes: min(before.scrapes, report.entries.size),
    ribbons: Ribbon.all.filter(ribbon => before.ribbons.has(ribbon) or report.has_won(ribbon)),
  }

  match report.route {
    :mill => @mill = after
    :market => @market = after
    :chapel => @chapel = after
  }
}
