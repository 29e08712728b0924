// One face at its true size, as an SVG file to lay artwork over. Its coordinates are ticks.
import markup

import ../rules/faces { Face, Span, role, spans }
import ../rules/fold { letter }
import ../rules/length { millimeter }
import ../rules/plan { Area, FoldLine, Plan }

pub fn file_name(plan: Plan, face: Face) -> Text {
  cross: Text = if plan.cross.is_halved() { "-{plan.cross.name.replace("_", "-")}" } else { "" }
  "{plan.layout.fold.style.name}-{plan.layout.fold.panels}-panels{cross}-{face.name}.svg"
}

pub fn svg(plan: Plan, face: Face) -> Text {
  (unit, page, panels) = (plan.unit, plan.bleed_area(), spans(plan.layout, face))
  width = "{unit.number(page.width)}{unit.symbol}"
  height = "{unit.number(page.height)}{unit.symbol}"
  safe_areas = panels.filter_map(span => plan.safe_area(span)).map(area => rectangle(area))
  folds = plan.fold_lines(face).map(line => fold_line(plan, line))
  labels = panels.map(span => label(plan, face, span))
  drawing: Html = """
    <svg xmlns="http://www.w3.org/2000/svg" width="{width}" height="{height}" viewBox="0 0 {page.width} {page.height}">
      <g transform="translate({plan.bleed} {plan.bleed})" fill="none" stroke-width="{unit.ticks(millimeter / 5)}">
        <g id="bleed" fill="#fbdde3">{rectangle(page)}</g>
        <g id="trim" fill="#ffffff" stroke="#000000">{rectangle(plan.trim_area())}</g>
        <g id="safe" stroke="#2c7d57">{safe_areas}</g>
        <g id="folds" stroke="#2f66c9">{folds}</g>
        <g id="labels" fill="#777777" font-family="sans-serif" text-anchor="middle">{labels}</g>
      </g>
    </svg>
    """
  drawing.text()
}

fn rectangle(area: Area) -> Html {
  "<rect x='{area.left}' y='{area.top}' width='{area.width}' height='{area.height}'></rect>"
}

fn fold_line(plan: Plan, line: FoldLine) -> Html {
  gap = plan.unit.ticks(millimeter)
  dashes = if line.is_valley { "{3 * gap} {2 * gap}" } else { "{6 * gap} {gap} {gap} {gap}" }
  "<line x1='{line.left}' x2='{line.right}' y1='{line.top}' y2='{line.bottom}' stroke-dasharray='{dashes}'></line>"
}

fn label(plan: Plan, face: Face, span: Span) -> Html {
  width = span.right - span.left
  name = "{letter(span.panel)}: {role(plan.layout.fold, face, span.panel).label}"
  (x, y, size) = (span.left + width / 2, plan.height / 2, min(width / 22, plan.height / 10))
  "<text x='{x}' y='{y}' font-size='{size}'>{name}, {plan.unit.show(width)}</text>"
}
