// The best that the player has done on each route.
import json { Json }
import ./report { Report, Ribbon }
import ./routes { Route }

// The ribbons needn't all have been won in the same parade.
pub data Best { seconds: Int, scrapes: Int, ribbons: List<Ribbon> }
pub Best is Json

pub data Records { mill: Best? = none, market: Best? = none, chapel: Best? = none }
pub Records is Json

pub fn Records.best(self, route: Route) -> Best? {
  match route {
    :mill => @mill
    :market => @market
    :chapel => @chapel
  }
}

// A record is no worse than the earlier one or the new parade, and has nothing that neither earned.
spec fn is_best_of(best: Best, earlier: Best?, report: Report) -> Bool {
  is_least_of(best.seconds, earlier?.seconds, report.seconds)
    and is_least_of(best.scrapes, earlier?.scrapes, report.scrapes.size)
    and every ribbon: Ribbon {
      was_won = earlier is some(record) and record.ribbons.has(ribbon)
      best.ribbons.has(ribbon) == (was_won or report.has_won(ribbon))
    }
}

spec fn is_least_of(least: Int, earlier: Int?, latest: Int) -> Bool {
  (least == latest or earlier == least) and least <= latest and least <= (earlier else latest)
}

pub fn Records.add(edit self, report: Report) {
  // Practice never changes a record or a ribbon.
  proved require not report.is_practice

  claim @best(report.route) is some(best) and is_best_of(best, old @best(report.route), report)
  claim every other: Route {
    other == report.route or @best(other) == (old self).best(other)
  }

  before = @best(report.route)
    else Best { seconds: report.seconds, scrapes: report.scrapes.size, ribbons: [] }
  after = Best {
    seconds: min(before.seconds, report.seconds),
    scrapes: min(before.scrapes, report.scrapes.size),
    ribbons: Ribbon.all.filter(ribbon => before.ribbons.has(ribbon) or report.has_won(ribbon)),
  }

  match report.route {
    :mill => @mill = after
    :market => @market = after
    :chapel => @chapel = after
  }
}
