// All that's in a map file, and what would become of it.
import ../rules/map_file/plan { Plan }
import ../rules/map_file/shape { Shape, labels }
import ../rules/path { kind_in }
import ../rules/wording { metres }

// A line or a site that she leaves out keeps its row, so that she can put it back. There's no plan
// if the lines that are ticked can't make a route.
pub view Contents(edit shapes: List<Shape>, plan: Plan?) {
  live names = labels(@shapes)

  // It doesn't scroll by itself, so she passes all that's left out on her way to agreeing.
  <div>
    <h3>"Lines"</h3>
    <ul class="lines">
      for i, shape in @shapes key i {
        if shape.form is not :line(_) { continue }
        <li>
          <label><input type="checkbox" checked={edit @shapes[i].is_wanted}/>{@names[i]}</label>
          if plan is some(made) and made.fates[i] is :line {
            <small>{metres(made.lengths[i])}</small>
          }
          <label class="mark">
            <input
              type="checkbox"
              aria-label="{@names[i]} is undisclosed"
              disabled={not shape.is_wanted}
              checked={edit @shapes[i].is_undisclosed}
            />
            "Undisclosed"
          </label>
        </li>
      }
    </ul>
    if plan is some(made) {
      <Gaps plan={made} names={@names}/>
      <Sites shapes={edit @shapes} plan={made} names={@names}/>
      <LeftOut plan={made} names={@names}/>
    }
  </div>
}

view Gaps(plan: Plan, names: [Text]) {
  if plan.gaps.is_empty() { return }

  <h3>"Gaps, which will be undisclosed"</h3>
  <ul class="gaps">
    for gap in plan.gaps key gap.after {
      <li>
        <span>"{names[gap.after]} to {names[gap.before]}"</span><small>{metres(gap.length)}</small>
      </li>
    }
  </ul>
}

view Sites(edit shapes: List<Shape>, plan: Plan, names: [Text]) {
  live listed = List.filled_by(@shapes.size, i => i).filter(i => {
    plan.fates[i] is :site(_) or (@shapes[i].form is :point(_) and not @shapes[i].is_wanted)
  })

  if @listed.is_empty() { return }

  <h3>"Sites"</h3>
  <ul class="sites">
    for i in @listed {
      <li>
        <label><input type="checkbox" checked={edit @shapes[i].is_wanted}/>{names[i]}</label>
        if plan.fates[i] is :site(site) {
          if kind_in(site.name) is none { <span class="badge warning">"Can't tell its kind"</span> }
          <small>{site.kind.label}</small>
        }
      </li>
    }
  </ul>
}

view LeftOut(plan: Plan, names: [Text]) {
  if not plan.fates.any(fate => fate is :left_out(_)) { return }

  <h3>"Left out"</h3>
  <ul class="left-out">
    for i, fate in plan.fates key i {
      if fate is :left_out(why) { <li><span>{names[i]}</span><small>{why}</small></li> }
    }
  </ul>
}
