import ../rules/assessment { assess }
import ../rules/helpers { Sketch, sketched }
import ../rules/review { Review }
import ../rules/sides { Side }

test "every risk has a pin on a map that frames both routes" (main: [Sketch], backup: [Sketch]) {
  var routes = Both { main: sketched(main), backup: sketched(backup) }

  // A sketch is too small to reach the map's edges.
  for side in Side.all {
    for edit stop in routes.on(side).stops { stop.at.north *= 10 }
  }

  var camera = Camera { width: 800.0, height: 420.0 }
  camera.frame(routes.main.points() + routes.backup.points())
  risks = assess(Review(routes), 20).risks
  expect arrange(risks, routes, camera).size == risks.size
}
