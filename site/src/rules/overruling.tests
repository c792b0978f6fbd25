import json
import ./assessment { Risk }
import ./geometry { Span }
import ./helpers { naming, reply, through }
import ./path { Path, trace_along }
import ./review { Reply, Verdict }
import ./sides { Both, Side }
import ./study { Study }

table Gap | metres: Int {
  near    | 10
  wider   | 22
  widest  | 28
  far     | 90
}

type Few = Int where 0 <= it <= 2
type Deed = clear | confirm | reopen

// She sets what's close, leaves some points off each end of the backup, and sees to one risk.
data Visit { reach: Few, dropped: (Few, Few), deed: Deed, risk: u8, swaps: Bool }

// A clearance as she'd remember it: by its note, and how far east its part of each cable goes.
data Clearance { note: Text, is_site: Bool, easts: List<Span> }

fn clearance(risk: Risk, study: Study, road: Side, note: Str) -> Clearance {
  easts = [road, road.other()].map(side => {
    line = trace_along(study.route(side).legs(), risk.finding.spans.on(side)[0])
    Span { from: line[0].east, to: line[line.size - 1].east }
  })

  Clearance { note, is_site: risk.finding.kind == :same_place, easts }
}

fn Clearance.overlaps(self, other: Clearance) -> Bool {
  @is_site == other.is_site and [0, 1].all(i => @easts[i].overlaps(other.easts[i]))
}

test "a confirmation ends each earlier clearance of its place for good, and no other answer" (
  gaps: [Gap; 7],
  visits: [Visit; 12],
) {
  main = naming(through([(0, 0), (200, 0), (600, 0)]), 1, "Victoria Bridge", :bridge)
  backup = naming(through(List.filled_by(7, i => (i * 100, gaps[i].metres))), 2, "Vic Br", :bridge)
  var study = Study.of(Both { main, backup }), road = Side.main
  var given = List<Clearance>(), overruled = List<Text>()
  for n, visit in visits {
    if visit.swaps {
      study.swap()
      road = road.other()
    }

    study.reach = 20 + visit.reach * 5
    stops = backup.stops[visit.dropped.0..7 - visit.dropped.1]
    study.redraw(:route(road.other()), Path { stops })
    risks = study.assess().risks
    expect not risks.any(risk => risk.reply is some(held) and overruled.has(held.note))

    risk = risks[Int(visit.risk) % risks.size]
    here = clearance(risk, study, road, "Letter {n}")
    match visit.deed {
      :reopen => study.review.reopen(risk.finding)
      :clear => {
        expect study.review.answer(risk.finding, Reply { ..reply(:cleared), note: here.note })
        given.push(here)
      }
      :confirm => {
        expect study.review.answer(risk.finding, reply(:confirmed))
        overruled += given.filter(it => it.overlaps(here)).map(it => it.note)
      }
    }

    for other in risks.filter(it => it != risk) {
      is_overruled = other.reply is some(held) and overruled.has(held.note)
      expect study.review.reply_to(other.finding) == if is_overruled { none } else { other.reply }
    }

    expect Study.read(json.encode(study)) == study
  }
}

test "a crossing and a stretch that loops over it don't overrule each other" {
  looping = through([(0, 0), (500, 0), (500, 200), (250, 200), (250, -200)])
  var study = Study.of(Both { main: looping, backup: looping })
  findings = study.assess().risks.map(risk => risk.finding)
  expect findings.map(it => it.kind.name).sorted() == ["crossing", "crossing", "stretch"]
  for finding in findings { expect study.review.answer(finding, reply(:cleared)) }
  expect study.review.answer(each(findings), reply(:confirmed))
  expect study.assess().risks.count(risk => risk.is_cleared()) == 2
}
