// Both routes pulled straight, one above the other, with ribbons between the places they share.
import ../attention
import ../rules/assessment { Assessment }
import ../rules/exposure { Exposure, Profile }
import ../rules/sides { Side }
import ../rules/study { Study }
import ../rules/wording { carrier, metres }
import ./layout { Ruler }

const worst_first = [Exposure.confirmed, Exposure.suspected, Exposure.unknown, Exposure.separate]

pub view Strip(study: Study, assessment: Assessment) {
  if assessment.outlook == :incomplete {
    <p class="strip waiting">
      "Both routes will be laid out here, side by side along their length."
    </p>
    return
  }

  rulers = layout.rulers(study.review.routes)
  ribbons = layout.ribbons(assessment.risks, rulers)

  <section class="strip" aria-label="Along the routes">
    <Tally study={study} side={:main} profile={assessment.profiles.main}/>
    <Bar side={:main} profile={assessment.profiles.main} ruler={rulers.main}/>
    // These are shortcuts for the pointer. The list of risks does the same from the keyboard.
    <div class="ribbons" aria-hidden="true">
      <svg viewBox="0 0 100 100" preserveAspectRatio="none">
        for ribbon in ribbons {
          <path
            class="is-{ribbon.risk.status().name}"
            class.selected={attention.selection == :risk(ribbon.number)}
            role="presentation"
            d={ribbon.outline()}
            on.click={attention.toggle_risk(ribbon.number)}
          />
        }
      </svg>
      for ribbon in ribbons {
        <span
          class="risk-number is-{ribbon.risk.status().name}"
          role="presentation"
          style.left="{ribbon.x}%"
          style.top="{ribbon.y}%"
          on.click={attention.toggle_risk(ribbon.number)}
        >
          {ribbon.number}
        </span>
      }
    </div>
    <Bar side={:backup} profile={assessment.profiles.backup} ruler={rulers.backup}/>
    <Tally study={study} side={:backup} profile={assessment.profiles.backup}/>
  </section>
}

view Bar(side: Side, profile: Profile, ruler: Ruler) {
  <div class="bar side-{side.name}">
    for i, band in profile.bands key i {
      if band.exposure == :separate { continue }
      extent = ruler.extent(band.span)
      <i
        class="is-{band.exposure.name}"
        style.left="{extent.left}%"
        style.width="{extent.width()}%"
      ></i>
    }
  </div>
}

// The figures are also the key to the colours.
view Tally(study: Study, side: Side, profile: Profile) {
  <div class="tally side-{side.name}">
    <p><strong>{carrier(study, side)}</strong>" {side.name}, {metres(profile.length())}"</p>
    <ul>
      for exposure in worst_first {
        <li>
          <i class="is-{exposure.name}"></i>"{metres(profile.metres(exposure))} {exposure.name}"
        </li>
      }
    </ul>
  </div>
}
