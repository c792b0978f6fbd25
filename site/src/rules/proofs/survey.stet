// Why nothing that's found is lost when the lists are joined, sorted and swapped back.
part of survey

proof fn close_points_stay_listed(
  routes: Both<Path>,
  reach: Int,
  some_found: [Finding],
  all: [Finding],
) {
  require lists_close_points(routes, reach, some_found),
    every finding in some_found { all.has(finding) }
  claim lists_close_points(routes, reach, all)
}

proof fn doubts_stay_listed(
  routes: Both<Path>,
  side: Side,
  reach: Int,
  some_found: [Finding],
  all: [Finding],
) {
  require lists_doubts(routes, side, reach, some_found),
    every finding in some_found { all.has(finding) }
  claim lists_doubts(routes, side, reach, all)
}

proof fn close_points_swap_back(
  routes: Both<Path>,
  reach: Int,
  found: [Finding],
  findings: [Finding],
) {
  require lists_close_points(routes.swapped(), reach, found)
  require findings == found.map(finding => finding.swapped())
  claim lists_close_points(routes, reach, findings)

  prove every main in routes.main.legs() {
    every backup in routes.backup.legs() { lists_close_points_of(main, backup, reach, findings) }
  } by {
    legs_swap_back(main, backup, reach, found, findings)
  }
}

proof fn legs_swap_back(main: Leg, backup: Leg, reach: Int, found: [Finding], findings: [Finding]) {
  require lists_close_points_of(backup, main, reach, found)
  require findings == found.map(finding => finding.swapped())
  claim lists_close_points_of(main, backup, reach, findings)

  prove every here: Share {
    every there: Share {
      if are_close(main.segment, here, backup.segment, there, reach) {
        are_close(backup.segment, there, main.segment, here, reach)
      }
    }
  } by {
    closeness_is_mutual(main.segment, here, backup.segment, there, reach)
  }
}

proof fn same_places_swap_back(
  routes: Both<Path>,
  reach: Int,
  found: [Finding],
  findings: [Finding],
) {
  require lists_same_places(routes.swapped(), reach, found)
  require findings == found.map(finding => finding.swapped())
  claim lists_same_places(routes, reach, findings)

  prove every ours in routes.main.stops {
    every theirs in routes.backup.stops {
      if must_pair(ours, theirs, reach) { must_pair(theirs, ours, reach) }
    }
  } by {
    pairing_is_mutual(ours, theirs, reach)
  }
}

proof fn pairing_is_mutual(first: Stop, second: Stop, reach: Int) {
  claim must_pair(first, second, reach) == must_pair(second, first, reach)

  if first.site is some(ours) and second.site is some(theirs) {
    names.order_is_ignored(ours.name, theirs.name)
  }
}
