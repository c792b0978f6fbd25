// A path as a list, like a line on a metro map. It's also how to select things without a pointer.
import ../attention
import ../desk
import ../rules/describe { position }
import ../rules/path { Path }
import ../rules/study { Line, Part }
import ../rules/wording { metres }

pub view StopList(line: Line, path: Path) {
  live origin = desk.study.origin
  segments = path.segments()

  <ol class="stops">
    for i, stop in path.stops key i {
      <li class="stop" class.site={stop.site is not none}>
        <Choice part={:stop(line, i)}>
          <span>{stop.site?.name else "Point {i + 1}"}</span>
          <small>{position(stop.at, @origin)}</small>
        </Choice>
      </li>
      segment = segments.get(i) else continue
      <li class="segment" class.undisclosed={not segment.is_disclosed}>
        <Choice part={:segment(line, i)}>
          <span class="sr-only">"Segment {i + 1}, "</span>
          if segment.is_disclosed {
            {metres(segment.length())}
          } else {
            "Undisclosed, {metres(segment.length())} or more"
          }
        </Choice>
      </li>
    }
  </ol>
}

view Choice(part: Part, children: view()) {
  <button class="plain" aria-current={attention.part == part} on.click={attention.select(part)}>
    children()
  </button>
}
