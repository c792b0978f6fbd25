// Why routes that are called separate have a clearance wherever they come close.
part of assessment

proof fn close_points_are_cleared(review: Review, reach: Int, findings: [Finding]) {
  require is_fully_known(review.routes.main), is_fully_known(review.routes.backup)
  require lists_close_points(review.routes, reach, findings)
  require are_all_cleared(findings, review, reach)
  claim is_cleared_wherever_close(review, reach)

  prove every main in review.routes.main.legs() {
    every backup in review.routes.backup.legs() { is_cleared_if_close(main, backup, review, reach) }
  } by {
    legs_are_cleared(main, backup, review, reach, findings)
  }
}

proof fn legs_are_cleared(main: Leg, backup: Leg, review: Review, reach: Int, findings: [Finding]) {
  require main.segment.is_disclosed, backup.segment.is_disclosed
  require lists_close_points_of(main, backup, reach, findings)
  require are_all_cleared(findings, review, reach)
  claim is_cleared_if_close(main, backup, review, reach)
}

spec fn are_all_cleared(findings: [Finding], review: Review, reach: Int) -> Bool {
  every finding in findings {
    finding.reach == reach and review.reply_to(finding)?.verdict == :cleared
  }
}
