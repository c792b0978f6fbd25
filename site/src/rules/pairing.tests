import ./path { SiteKind }

fn site(name: Str, kind: SiteKind) -> Site { Site { name, kind, length: 10 } }

// The greatest distance at which the two are paired, with a reach of 20 m.
fn limit(first: Site, second: Site) -> Int {
  var distance = 0
  while are_paired(first, second, distance + 1, 20) { distance += 1 }
  distance
}

test "the better two sites agree, the farther apart their pins may be" {
  mill = site("Mill Street Exchange", :building)
  expect limit(mill, site("Mill St TE", :building)) == 1000
  expect limit(mill, site("Old Mill PoP", :building)) == 250
  expect limit(mill, site("Node 7", :building)) == 60
  expect limit(mill, site("Mill Street Bridge", :bridge)) == 250
  expect limit(mill, site("Old Mill Tunnel", :tunnel)) == 250
  expect limit(mill, site("Chamber 7", :chamber)) == 20
}
