import ./calls { Call }
import ./helpers { report_of }
import ./old_caller

fn ribbons(report: Report) -> List<Ribbon> { Ribbon.all.filter(ribbon => report.has_won(ribbon)) }

test "the bell on Miller's Lane rings as the clock turns to 1:25" {
  expect ribbons(report_of(:mill, 84, 0)) == [:unscratched, :punctual, :courteous]
  expect ribbons(report_of(:mill, 85, 0)) == [:unscratched, :courteous]
  expect ribbons(report_of(:mill, 84, 1)) == [:unscratched, :punctual]
}

test "practice wins no ribbon" {
  expect ribbons(Report { ..report_of(:mill, 84, 0), is_practice: true }) == []
}

test "a wagon that's dragged along the left wall has a pin for each house, and none is hidden" {
  set_time_limit(2m)
  town = Town(:mill)
  var parade = Parade(town)
  while parade.station < 90.0 { parade.advance(Call { effort: :steady, side: :left }, town) }
  while not parade.is_home() { parade.advance(old_caller.next_call(parade, town), town) }

  report = Report(parade, town, false)
  expect report.scrapes.size >= 6 and not report.has_won(:unscratched)
  for scrape in report.scrapes {
    // Miller's Lane runs north, with its left wall 10 meters to the west.
    expect scrape.street == "Miller's Lane"
      and scrape.place.x.is_near(-10.0, 0.1)
      and scrape.pin.x < -15.0
    expect report.scrapes.count(other => other.pin.distance_to(scrape.pin) < 13.0) == 1
  }
}
