// One face at its true size, as an SVG file to lay artwork over. Its coordinates are ticks.
import markup

import ../rules/faces { Face, Span, is_upside_down, role, spans }
import ../rules/folding { Row }
import ../rules/length { millimeter }
import ../rules/plan { Area, FoldLine, Plan }

pub fn file_name(plan: Plan, face: Face) -> Text {
  cross: Text = if plan.cross.is_halved() { "-{plan.cross.name.replace("_", "-")}" } else { "" }
  "{plan.layout.fold.style.name}-{plan.layout.fold.panels}-panels{cross}-{face.name}.svg"
}

pub fn svg(plan: Plan, face: Face) -> Text {
  (unit, page, panels) = (plan.unit, plan.bleed_area(), spans(plan.layout, face))
  width = "{unit.number(page.width)}{unit.symbol}"
  height = "{unit.number(page.height)}{unit.symbol}"
  rows = plan.cross.rows()
  safe = rows.flat_map(row => panels.filter_map(span => plan.safe_area(span, row)))
  safe_areas = safe.map(area => rectangle(area))
  folds = plan.fold_lines(face).map(line => fold_line(plan, line))
  labels = rows.flat_map(row => panels.map(span => label(plan, face, span, row)))
  drawing: Html = """
    <svg xmlns="http://www.w3.org/2000/svg" width="{width}" height="{height}" viewBox="0 0 {page.width} {page.height}">
      <g transform="translate({plan.bleed} {plan.bleed})" fill="none" stroke-width="{unit.ticks(millimeter / 5)}">
        <g id="bleed" fill="#fbdde3">{rectangle(page)}</g>
        <g id="trim" fill="#ffffff" stroke="#000000">{rectangle(plan.trim_area())}</g>
        <g id="safe" stroke="#2c7d57">{safe_areas}</g>
        <g id="folds" stroke="#2f66c9">{folds}</g>
        <g id="labels" fill="#777777" font-family="sans-serif" text-anchor="middle">{labels}</g>
      </g>
    </svg>
    """
  drawing.text()
}

fn rectangle(area: Area) -> Html {
  "<rect x='{area.left}' y='{area.top}' width='{area.width}' height='{area.height}'></rect>"
}

fn fold_line(plan: Plan, line: FoldLine) -> Html {
  gap = plan.unit.ticks(millimeter)
  dashes = if line.is_valley { "{3 * gap} {2 * gap}" } else { "{6 * gap} {gap} {gap} {gap}" }
  "<line x1='{line.left}' x2='{line.right}' y1='{line.top}' y2='{line.bottom}' stroke-dasharray='{dashes}'></line>"
}

fn label(plan: Plan, face: Face, span: Span, row: Row) -> Html {
  area = plan.panel_area(span, row)
  name = plan.cross.panel_name(span.panel, row)
  purpose = role(plan.folding(), face, span.panel, row).label
  (x, y) = (area.left + area.width / 2, area.top + area.height / 2)
  if not plan.cross.is_halved() {
    size = min(area.width / 22, area.height / 10)
    return text(x, y, size, "{name}: {purpose}, {plan.unit.show(area.width)}")
  }

  // There's more to say in less room, so it goes on several short lines.
  size = min(area.width / 13, area.height / 10)
  title = text(x, y, size, "{name}: {purpose}")
  measure = text(x, y + size * 3 / 2, size, plan.unit.show_size(area.width, area.height))
  if not is_upside_down(plan.folding(), face, span.panel, row) { return "{title}{measure}" }
  mark = text(x, y - size * 2, size, "↓ Upside down ↓")
  "<g fill='#cf2c26' font-weight='bold'>{mark}</g>{title}{measure}"
}

fn text(x: Int, y: Int, size: Int, words: Str) -> Html {
  "<text x='{x}' y='{y}' font-size='{size}'>{words}</text>"
}
