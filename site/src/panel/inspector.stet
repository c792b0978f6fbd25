// The card that edits the selected point or segment.
import icons { Icon }
import widgets/toasts
import ../attention
import ../desk
import ../rules/geometry { Point, Segment }
import ../rules/globe { Position, coordinates }
import ../rules/listing { read_point }
import ../rules/path { Site, SiteKind, Stop }
import ../rules/study { Line, Part }
import ../rules/wording { line_name, metres }

pub view Inspector(part: Part) {
  line = part.line()
  path = desk.study.path(line) else return
  side = desk.study.side_of(line) else return

  <section class="inspector side-{side.name}" aria-label="Selection">
    <header>
      <h2>
        <span>{line_name(desk.study, line)}</span>
        match part {
          :stop(_, index) => "Point {index + 1}"
          :segment(_, index) => "Segment {index + 1}"
        }
      </h2>
      <button class="ghost icon small" aria-label="Close" on.click={attention.clear()}>
        <Icon name={icons.x}/>
      </button>
    </header>
    match part {
      :stop(_, index) => if path.stops.get(index) is some(stop) {
        <StopFields line={line} index={index} stop={stop}/>
      }
      :segment(_, index) => if path.segments().get(index) is some(segment) {
        <SegmentFields line={line} index={index} segment={segment}/>
      }
    }
  </section>
}

view StopFields(line: Line, index: Size, stop: Stop) {
  is_junction = desk.study.is_junction(line, index)

  fn move(to: Point) { desk.change(study => study.move_stop(line, index, to)) }

  if not is_junction {
    <SiteFields
      site={stop.site}
      on.change={desk.change_path(line, path => path.stops[index].site = copy value)}
    />
  }
  <div class="pair">
    if desk.study.origin is some(origin) {
      <DegreeFields at={stop.at} origin={origin} on.move={move(value)}/>
    } else {
      <label>
        "East (m)" <input value={stop.at.east} on.change={move(Point { ..stop.at, east: value })}/>
      </label>
      <label>
        "North (m)"
        <input value={stop.at.north} on.change={move(Point { ..stop.at, north: value })}/>
      </label>
    }
  </div>
  if not is_junction {
    <button class="small" on.click={desk.remove_stop(line, index)}>
      <Icon name={icons.trash_2}/>"Remove point"
    </button>
  }
}

view DegreeFields(at: Point, origin: Position, on.move: Point) {
  (latitude, longitude) = coordinates(at, origin)

  fn move(first: Str, second: Str) {
    to = read_point(first.trim(), second.trim(), origin) catch e {
      return toasts.show("That position {e.why}.", kind: :warning)
    }

    on.move(to)
  }

  <label>"Latitude" <input value={latitude} on.change={move(value, longitude)}/></label>
  <label>"Longitude" <input value={longitude} on.change={move(latitude, value)}/></label>
}

// A point is a site for as long as it has a name.
view SiteFields(site: Site?, on.change: Site?) {
  fn rename(name: Str) {
    if name.is_blank() { return on.change(none) }
    on.change(
      if site is some(named) {
        Site { ..named, name: name.trim() }
      } else {
        Site.called(name.trim())
      }
    )
  }

  <label>
    "Site name"
    <input placeholder="None, just a bend" value={site?.name else ""} on.change={rename(value)}/>
  </label>
  if site is some(named) {
    <div class="pair">
      <label>
        "Kind"
        <select value={named.kind} on.change={on.change(named.with_kind(value))}>
          for kind in SiteKind.all { <option value={kind.name}>{kind.label}</option> }
        </select>
      </label>
      <label>
        "Length (m)"
        <input
          inputmode="numeric"
          value={named.length}
          on.change={on.change(Site { ..named, length: value })}
        />
      </label>
    </div>
  }
}

view SegmentFields(line: Line, index: Size, segment: Segment) {
  <p>
    if segment.is_disclosed {
      "{metres(segment.length())} long."
    } else {
      "At least {metres(segment.length())} long. Once the carrier gives its path, untick this and add the bends."
    }
  </p>
  <label>
    <input
      type="checkbox"
      checked={not segment.is_disclosed}
      on.change={desk.change_path(line, path => path.stops[index + 1].is_disclosed = not checked)}
    />
    "Path undisclosed"
  </label>
  <button class="small" on.click={desk.bend(line, index, segment.point_at(0.5))}>
    <Icon name={icons.spline}/>"Add a bend"
  </button>
}
