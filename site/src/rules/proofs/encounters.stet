// Why each pair of close points ends up in a finding: it's in a contact, which is in a run.
part of encounters

spec fn includes(finding: Finding, one: Contact) -> Bool {
  finding.kind is :stretch | :crossing | :pinch
    and includes_on(finding, one, :main)
    and includes_on(finding, one, :backup)
}

spec fn includes_on(finding: Finding, one: Contact, side: Side) -> Bool {
  finding.basis.on(side).segments.has(one.legs.on(side).segment)
    and any span in finding.spans.on(side) {
      span.from <= one.spans.on(side).from and one.spans.on(side).to <= span.to
    }
}

proof fn contacts_are_enough(routes: Both<Path>, reach: Int, all: [Contact], findings: [Finding]) {
  require every main in routes.main.legs() {
    every backup in routes.backup.legs() { has_contact(all, main, backup, reach) }
  }

  require every one in all {
    any finding in findings { includes(finding, one) }
  }

  claim lists_close_points(routes, reach, findings)
}
