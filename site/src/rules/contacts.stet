// The pairs of segments that come close, and the runs that those pairs make.
import graph
import ./closeness { Share, are_close, middle_of }
import ./finding { Basis }
import ./geometry { Segment, Span }
import ./nearness { part_near }
import ./path { Leg, legs_of }
import ./sides { Both, Side }

// Two segments that come within reach of each other, and the metres of each that do.
pub data Contact { legs: Both<Leg>, spans: Both<Span> }

// The straight line of an undisclosed segment is only a placeholder, so it isn't measured.
pub fn contacts(legs: Both<List<Leg>>, reach: Int) -> List<Contact> {
  claim every one in result {
    legs.main.has(one.legs.main) and legs.backup.has(one.legs.backup)
  }

  claim every main in legs.main {
    every backup in legs.backup { has_contact(result, main, backup, reach) }
  }

  backup_legs = legs.backup.filter(leg => leg.segment.is_disclosed)
  legs.main.filter(leg => leg.segment.is_disclosed).flat_map(main => {
    backup_legs.filter_map(backup => contact(main, backup, reach))
  })
}

pub spec fn has_contact(all: [Contact], main: Leg, backup: Leg, reach: Int) -> Bool {
  every here: Share {
    every there: Share {
      if main.segment.is_disclosed
          and backup.segment.is_disclosed
          and are_close(main.segment, here, backup.segment, there, reach) {
        any one in all {
          one.legs == Both { main, backup }
            and one.takes_in(:main, here)
            and one.takes_in(:backup, there)
        }
      }
    }
  }
}

pub spec fn Contact.takes_in(self, side: Side, here: Share) -> Bool {
  leg = @legs.on(side)
  span = @spans.on(side)
  every metre in 0..leg.segment.length() {
    if here == middle_of(metre, leg.segment.length()) {
      span.from <= leg.span.from + metre < span.to
    }
  }
}

fn contact(main: Leg, backup: Leg, reach: Int) -> Contact? {
  claim if result is some(one) { one.legs == Both { main, backup } }
  claim every here: Share {
    every there: Share {
      if are_close(main.segment, here, backup.segment, there, reach) {
        result is some(one) and one.takes_in(:main, here) and one.takes_in(:backup, there)
      }
    }
  }

  on_main = try part_near(main.segment, backup.segment, reach)
  on_backup = try part_near(backup.segment, main.segment, reach)
  Contact {
    legs: Both { main, backup },
    spans: Both {
      main: on_main.shifted(main.span.from),
      backup: on_backup.shifted(backup.span.from),
    },
  }
}

// Contacts that run into each other make one run, however many segments they're drawn with.
pub fn runs_of(all: [Contact]) -> List<List<Contact>> {
  claim every one in all {
    any run in result { run.has(one) }
  }

  // Contacts can only touch if their legs do, on both routes. So they're looked up by the metres at
  // which their legs end, which spares comparing each with every other.
  var sets = graph.UnionFind.new(), by_ends = Map<(Int, Int), List<Size>>()
  for i, later in all {
    for ends in later.leg_ends() {
      edit neighbours = by_ends.get_or_insert(ends, [])
      for j in neighbours {
        if later.touches(all[j]) { _ = sets.union(i, j) }
      }

      neighbours.push(i)
    }
  }

  var runs = Map<Int, List<Contact>>()
  for i, one in all { runs.get_or_insert(sets.find(i), []).push(one) }
  runs.values()
}

fn Contact.leg_ends(self) -> [(Int, Int); 4] {
  (main, backup) = (@legs.main.span, @legs.backup.span)
  [(main.from, backup.from), (main.from, backup.to), (main.to, backup.from), (main.to, backup.to)]
}

fn Contact.touches(self, other: Contact) -> Bool {
  @spans.main.touches(other.spans.main) and @spans.backup.touches(other.spans.backup)
}

// The pairs of close segments that made up the finding with this basis. It needs no routes, since
// they may have been redrawn since.
pub fn close_pairs(basis: Both<Basis>, reach: Int) -> List<Both<Segment>> {
  legs = Both { main: legs_of(basis.main.segments), backup: legs_of(basis.backup.segments) }
  runs_in_finding(runs_of(contacts(legs, reach)), legs)
    .flat_map(run => run.map(one => one.segments()))
}

// A finding's segments can make several runs. If one run has them all, the others are findings of
// their own, where the routes loop and meet again. Otherwise it took them all to make the finding,
// as with a crossing and its scraps.
fn runs_in_finding(take runs: List<List<Contact>>, legs: Both<List<Leg>>) -> List<List<Contact>> {
  whole = runs.find_where(run => {
    Side.all.all(side => Set.of(run.map(one => one.legs.on(side))).size == legs.on(side).size)
  })

  if whole is some(index) { [runs.swap_remove(index)] } else { runs }
}

fn Contact.segments(self) -> Both<Segment> {
  Both { main: @legs.main.segment, backup: @legs.backup.segment }
}
