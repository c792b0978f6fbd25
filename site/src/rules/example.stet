// The study that the page opens with. The town, the bank and the carriers are made up.
import time
import ./detour { Detour }
import ./geometry { Coordinate, Point }
import ./path { Path, Site, SiteKind, SiteLength, Stop }
import ./review { Reply, Review, Verdict }
import ./sides { Both }
import ./study { Study }

pub fn study() -> Study {
  var example = Study.of(Both { main: northline(), backup: corvid() })
  example.title = "Aldermouth High Street"
  example.carriers = Both { main: "Northline", backup: "Corvid Fibre" }
  example.detours = detours()
  example.shows_town = true

  answer(
    edit example,
    "Victoria Bridge",
    :confirmed,
    "Both cables are in the trough under the south footway.",
  )
  answer(
    edit example,
    "High Street Branch",
    :cleared,
    "Separate entries and risers, front and rear.",
  )
  example
}

fn northline() -> Path {
  Path {
    stops: [
      site(200, 1300, "Castlegate Exchange", :building, 30),
      bend(520, 1300),
      bend(760, 1120),
      site(760, 900, "Mill Street Exchange", :building, 40),
      site(1500, 900, "Victoria Bridge", :bridge, 160),
      bend(2150, 900),
      bend(2150, 1250),
      bend(2750, 1250),
      site(2750, 1050, "High Street Branch", :building, 20),
    ],
  }
}

fn corvid() -> Path {
  Path {
    stops: [
      site(200, 300, "Dock Road PoP", :building, 30),
      bend(520, 300),
      bend(520, 620),
      site(790, 820, "MILL ST TE", :building, 40),
      bend(950, 700),
      bend(1150, 700),
      bend(1150, 888),
      site(1500, 888, "Vic Br", :bridge, 160),
      bend(1850, 888),
      bend(1850, 640),
      hidden(2450, 780),
      bend(2450, 1450),
      bend(2950, 1450),
      bend(2950, 1020),
      site(2775, 1020, "High St 14 (rear)", :building, 20),
    ],
  }
}

fn detours() -> List<Detour> {
  tunnel = [
    bend(1150, 700),
    bend(1150, 450),
    site(1440, 450, "Ferry Tunnel", :tunnel, 240),
    bend(1850, 450),
    bend(1850, 640),
  ]
  partner = [bend(1150, 700), hidden(1850, 640)]
  swing = [
    bend(760, 1120),
    bend(760, 1550),
    site(1580, 1550, "Swing Bridge", :bridge, 150),
    bend(2150, 1550),
    bend(2150, 1250),
  ]
  [
    Detour { id: 1, side: :backup, name: "Ferry Tunnel", price: 420, path: Path { stops: tunnel } },
    Detour {
      id: 2,
      side: :backup,
      name: "Partner network",
      price: 90,
      path: Path { stops: partner },
    },
    Detour { id: 3, side: :main, name: "Swing Bridge", price: 610, path: Path { stops: swing } },
  ]
}

fn bend(east: Coordinate, north: Coordinate) -> Stop { Stop { at: Point { east, north } } }

fn hidden(east: Coordinate, north: Coordinate) -> Stop {
  Stop { ..bend(east, north), is_disclosed: false }
}

fn site(
  east: Coordinate,
  north: Coordinate,
  name: Str,
  kind: SiteKind,
  length: SiteLength,
) -> Stop {
  Stop { ..bend(east, north), site: Site { name, kind, length } }
}

fn answer(edit example: Study, site_name: Str, verdict: Verdict, note: Str) {
  day = time.Date.of(2026, 11, 17) else panic("that's a date")
  for risk in example.assess().risks {
    if risk.finding.basis.main.site?.name == site_name {
      _ = example.review.answer(risk.finding, Reply { verdict, note, day })
    }
  }
}
