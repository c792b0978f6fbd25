import ./helpers { Cell, Sketch, sketched }

// Joins contacts by comparing each with every other.
fn join_slowly(all: [Contact]) -> List<List<Contact>> {
  var labels = List.filled_by(all.size, i => i)
  for i, one in all {
    for j, other in all {
      if Side.all.all(side => one.spans.on(side).touches(other.spans.on(side))) {
        (kept, dropped) = (min(labels[i], labels[j]), max(labels[i], labels[j]))
        labels = labels.map(label => if label == dropped { kept } else { label })
      }
    }
  }

  var runs = List.filled(all.size, List<Contact>())
  for i, one in all { runs[labels[i]].push(one) }
  runs.filter(run => not run.is_empty())
}

test "contacts are joined just when they run into each other" (
  main: [Sketch],
  backup: [Sketch],
  reach: Cell,
) {
  all = contacts(
    Both { main: sketched(main).legs(), backup: sketched(backup).legs() },
    1 + reach * 3,
  )
  expect runs_of(all) == join_slowly(all)
}
