// Why each pair of close points ends up in a finding: it's in a contact, which is in a run.
part of encounters

spec fn Contact.takes_in(self, side: Side, here: Share) -> Bool {
  leg = @legs.on(side)
  span = @spans.on(side)
  every metre in 0..leg.segment.length() {
    if here == middle_of(metre, leg.segment.length()) {
      span.from <= leg.span.from + metre < span.to
    }
  }
}

spec fn has_contact(all: [Contact], main: Leg, backup: Leg, reach: Int) -> Bool {
  every here: Share {
    every there: Share {
      if main.segment.is_disclosed
          and backup.segment.is_disclosed
          and are_close(main.segment, here, backup.segment, there, reach) {
        any one in all {
          one.legs == Both { main, backup }
            and one.takes_in(:main, here)
            and one.takes_in(:backup, there)
        }
      }
    }
  }
}

spec fn includes(finding: Finding, one: Contact) -> Bool {
  finding.kind is :stretch | :crossing | :pinch
    and includes_on(finding, one, :main)
    and includes_on(finding, one, :backup)
}

spec fn includes_on(finding: Finding, one: Contact, side: Side) -> Bool {
  finding.basis.on(side).segments.has(one.legs.on(side).segment)
    and any span in finding.spans.on(side) {
      span.from <= one.spans.on(side).from and one.spans.on(side).to <= span.to
    }
}

proof fn contacts_are_enough(routes: Both<Path>, reach: Int, all: [Contact], findings: [Finding]) {
  require every main in routes.main.legs() {
    every backup in routes.backup.legs() { has_contact(all, main, backup, reach) }
  }

  require every one in all {
    any finding in findings { includes(finding, one) }
  }

  claim lists_close_points(routes, reach, findings)
}
