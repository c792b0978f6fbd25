// Whether a site on one route may be the same place as a site on the other.
import ./names { Likeness }
import ./path { Site }

// Carriers' pins for one place can be far apart. The better the names agree, the more we allow.
table allowed_distance(names: Likeness) -> Int {
  :unlike => 60
  :alike  => 250
  :same   => 1000
}

// Sites within `reach` are paired whatever they are, since one accident could hit both.
pub fn are_paired(first: Site, second: Site, distance: Int, reach: Int) -> Bool {
  claim if distance <= reach { result }
  claim if distance <= 250 and not names.are_unlike(first.name, second.name) { result }

  if distance <= reach { return true }
  if distance > allowed_distance(:same) { return false }

  // A kind may be a guess, and carriers disagree about kinds too. So where the kinds differ, names
  // that match still count, though only as much as names that are alike.
  likeness = names.likeness(first.name, second.name)
  if first.kind == second.kind { return distance <= allowed_distance(likeness) }
  likeness != :unlike and distance <= allowed_distance(:alike)
}
