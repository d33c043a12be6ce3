import ./vector { Vector }

fn report_of(route: Route, seconds: Int, halts: Size) -> Report {
  Report { route, seconds, entries: [], halts: List.filled(halts, Vector {}), trail: [] }
}

test "a route keeps its best time and every ribbon that's been won on it, and no other's" {
  route = each(Route.all)
  var records = Records {}
  records.add(report_of(route, 70, 1))
  expect records.best(route) == Best { seconds: 70, scrapes: 0, ribbons: [:unscratched, :punctual] }
  records.add(report_of(route, 400, 0))
  expect records.best(route)
    == Best { seconds: 70, scrapes: 0, ribbons: [:unscratched, :punctual, :courteous] }
  expect Route.all.count(other => records.best(other) is none) == 2
}
