// A family's hours as a row of blocks, one for each hour.
import /share/units { Hours, figure }
import /src/statements { Standing }

table Part  | label: Str {
  worked    | "toward the requirement"
  pooled    | "from the pool"
  remaining | "remaining"
  given     | "given"
  spare     | "to spare"
}

// `worked` stops at the requirement, so that no hour is in two parts.
fn hours_in(part: Part, standing: Standing) -> Hours {
  match part {
    :worked => min(standing.approved, standing.required)
    :pooled => standing.covered
    :remaining => standing.remaining
    :given => standing.given
    :spare => standing.spare
  }
}

// Any more would be too thin to tell apart, so a longer bar is drawn solid.
const most_blocks: Hours = 60

pub view HoursBar(standing: Standing) {
  live parts = Part.all.filter(part => hours_in(part, standing) > 0)
  live total = max(standing.required, standing.approved)

  if @total > 0 {
    <div class="hours-bar" aria-hidden="true">
      for part in @parts {
        <span
          class="part-{part.name}"
          style.width="{100.0 * F64(hours_in(part, standing)) / F64(@total)}%"
        ></span>
      }
      if @total <= most_blocks {
        <div class="joints" style.background-size="{100.0 / F64(@total)}% 100%"></div>
      }
    </div>
    <ul class="legend">
      for part in @parts {
        <li class="part-{part.name}">"{figure(hours_in(part, standing))} {part.label}"</li>
      }
    </ul>
  }
}
