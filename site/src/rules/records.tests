import ./helpers { report_of }
import ./report { ListedScrape }
import ./vector { Vector }

test "a route keeps its best time and every ribbon that's been won on it, and no other's" {
  route = each(Route.all)
  var records = Records {}
  records.add(report_of(route, 70, 1))
  expect records.best(route) == Best { seconds: 70, scrapes: 0, ribbons: [:unscratched, :punctual] }
  records.add(report_of(route, 400, 0))
  expect records.best(route)
    == Best { seconds: 70, scrapes: 0, ribbons: [:unscratched, :punctual, :courteous] }
  expect Route.all.count(other => records.best(other) is none) == 2
}

fn scraped_report(seconds: Int, count: Size) -> Report {
  scrapes = List.filled_by(count, index => ListedScrape {
    number: index + 1,
    place: Vector {},
    pin: Vector {},
    seconds: 1,
    street: "Barn Road",
    what: "house no. 1",
    speed: 1.0,
  })

  Report { ..report_of(:mill, seconds, 1), scrapes }
}

test "the best time and the fewest scrapes may come from different parades" {
  var records = Records {}
  records.add(scraped_report(100, 5))
  expect records.mill == Best { seconds: 100, scrapes: 5, ribbons: [] }
  records.add(scraped_report(110, 2))
  expect records.mill == Best { seconds: 100, scrapes: 2, ribbons: [] }
  records.add(scraped_report(90, 7))
  expect records.mill == Best { seconds: 90, scrapes: 2, ribbons: [] }
}
