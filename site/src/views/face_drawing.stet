// Both faces of the flat sheet, as dimensioned drawings.
import extra/zoomable { Zoomable }
import ../rules/faces { Face, Role, Span, creases, is_upside_down, role, spans }
import ../rules/folding { Row }
import ../rules/plan { Area, Plan }

const sheet_width = 540.0

// The sheet is always drawn at the same width, so that its figures have room. A very tall or very
// short one is squeezed or stretched to a height that can be read.
data Scale { across: F64, down: F64 }

fn scale_for(plan: Plan) -> Scale {
  across = sheet_width / F64(plan.layout.sheet)
  shortest = if plan.cross.is_halved() { 320.0 } else { 130.0 }
  Scale { across, down: across.clamp(shortest / F64(plan.height), 860.0 / F64(plan.height)) }
}

fn Scale.x(self, ticks: Int) -> F64 { F64(ticks) * @across }
fn Scale.y(self, ticks: Int) -> F64 { F64(ticks) * @down }

// A short cover can be too narrow for its figures. Then its width goes a line higher than the
// others, and its edge's position a line lower.
fn extra_line(plan: Plan, scale: Scale) -> F64 {
  if scale.x(plan.layout.widths[0]) < 60.0 { 18.0 } else { 0.0 }
}

pub view Faces(plan: Plan) {
  <div class="faces">
    for face in Face.all { <FaceDrawing plan={plan} face={face}/> }
  </div>
  <ul class="legend">
    <li><span class="key bleed"></span>"Bleed, {plan.unit.show(plan.bleed)}, trimmed off"</li>
    <li><span class="key trim"></span>"Trimmed edge"</li>
    <li><span class="key safe"></span>"Safe for text"</li>
    <li><span class="key valley"></span>"Valley fold: closes toward you"</li>
    <li><span class="key mountain"></span>"Mountain fold: bends away"</li>
  </ul>
  for face in Face.all {
    turned = plan.upside_down(face)
    if turned.is_empty() { continue }
    <p class="turned-list">
      <strong>"Upside down on the {face.name}: {turned.join(", ")}."</strong>
      " Turn that artwork 180°, so that it’s upright once it’s folded."
    </p>
  }
}

view FaceDrawing(plan: Plan, face: Face) {
  scale = scale_for(plan)
  height = scale.y(plan.height)
  pad_x = scale.x(plan.bleed) + if plan.cross.is_halved() { 36.0 } else { 30.0 }
  pad_y = scale.y(plan.bleed) + 40.0 + extra_line(plan, scale)

  <figure class="face {face.name}" class.halved={plan.cross.is_halved()}>
    <figcaption>
      <strong>{face.label}</strong>
      " the {face.side} of the sheet"
      if scale.down != scale.across { ", with its height not to scale" }
    </figcaption>
    <Zoomable label="{face.label} face">
      <svg
        viewBox="{-pad_x} {-pad_y} {sheet_width + 2.0 * pad_x} {height + 2.0 * pad_y}"
        role="img"
        aria-label="The {face.name} face. Its figures are in the table of measurements."
      >
        <Rectangle class="bleed" area={plan.bleed_area()} scale={scale}/>
        // All of the paper goes first, since a narrow panel's name reaches over its neighbor.
        for row in plan.cross.rows() {
          for span in spans(plan.layout, face) {
            <Paper plan={plan} span={span} row={row} scale={scale}/>
          }
        }
        for row in plan.cross.rows() {
          for span in spans(plan.layout, face) {
            <PanelWords plan={plan} face={face} span={span} row={row} scale={scale}/>
          }
        }
        <Rectangle class="trim" area={plan.trim_area()} scale={scale}/>
        <Creases plan={plan} face={face} scale={scale}/>
        if plan.cross.is_halved() {
          <RowFigures plan={plan} scale={scale}/>
        } else {
          <text class="edge" transform="translate({18.0 - pad_x} {height / 2.0}) rotate(-90)">
            {plan.unit.show(plan.height)}
          </text>
        }
      </svg>
    </Zoomable>
  </figure>
}

view Rectangle(area: Area, scale: Scale, ...rect) {
  <rect
    x={scale.x(area.left)}
    y={scale.y(area.top)}
    width={scale.x(area.width)}
    height={scale.y(area.height)}
    ...
  />
}

view Paper(plan: Plan, span: Span, row: Row, scale: Scale) {
  <g class="panel panel-{span.panel}">
    <Rectangle class="paper" area={plan.panel_area(span, row)} scale={scale}/>
    if plan.safe_area(span, row) is some(safe) {
      <Rectangle class="safe" area={safe} scale={scale}/>
    }
  </g>
}

// A panel has its name in the middle. One at the sheet's top has its width above it.
view PanelWords(plan: Plan, face: Face, span: Span, row: Row, scale: Scale) {
  (left, right) = (scale.x(span.left), scale.x(span.right))
  area = plan.panel_area(span, row)
  (middle_x, middle_y) = ((left + right) / 2.0, scale.y(area.top) + scale.y(area.height) / 2.0)
  above = -scale.y(plan.bleed) - 12.0
  lift = if span.panel == 0 { extra_line(plan, scale) } else { 0.0 }

  // Words that wouldn't fit across every panel run up them, and the name moves up to make room.
  words_length = if plan.cross.is_halved() { 125.0 } else { 105.0 }
  is_narrow = plan.layout.widths.any(width => scale.x(width) < words_length)

  <g class="words">
    <g transform="translate({middle_x} {middle_y})">
      <PanelLabel
        name={plan.cross.panel_name(span.panel, row)}
        purpose={role(plan.folding(), face, span.panel, row)}
        name_y={if is_narrow { 20.5 - words_length / 2.0 } else { 0.0 }}
        is_narrow={is_narrow}
        is_turned={is_upside_down(plan.folding(), face, span.panel, row)}
      />
    </g>
    if area.top == 0 {
      <path class="dimension" d="M{left} {above - 4.0} v8 m0 -4 H{right} m0 -4 v8"/>
      <text class="width" x={middle_x} y={above - 8.0 - lift}>{plan.unit.number(area.width)}</text>
    }
  </g>
}

// An upside-down panel has its name turned as its artwork has to be, and a tag that says so.
view PanelLabel(name: Text, purpose: Role, name_y: F64, is_narrow: Bool, is_turned: Bool) {
  role_y = if is_narrow and is_turned { -14.0 } else { 0.0 }

  <text
    class="letter"
    y={name_y}
    transform="rotate({if is_turned { 180 } else { 0 }} 0 {name_y - 11.0})"
  >
    {name}
  </text>
  <g transform="translate(0 22) rotate({if is_narrow { -90 } else { 0 }})">
    <text class="role" y={role_y}>{purpose.label}</text>
    if is_turned {
      <g class="upside-down" transform="translate(0 {role_y + 24.0})">
        <rect x="-56" y="-12" width="112" height="23" rx="5"/>
        <text>"Upside down"</text>
      </g>
    }
  </g>
}

// The rows' heights on the left, and the cross crease's distance from the top edge on the right.
view RowFigures(plan: Plan, scale: Scale) {
  (left, right) = (-scale.x(plan.bleed) - 12.0, sheet_width + scale.x(plan.bleed) + 20.0)
  crease = plan.cross_crease_at()

  for row in plan.cross.rows() {
    (top, height) = (scale.y(plan.row_top(row)), scale.y(plan.row_height(row)))
    <path class="dimension" d="M{left - 4.0} {top} h8 m-4 0 v{height} m-4 0 h8"/>
    <text class="height" transform="translate({left - 8.0} {top + height / 2.0}) rotate(-90)">
      {plan.unit.number(plan.row_height(row))}
    </text>
  }
  <g transform="translate({right} 0) rotate(-90)">
    <text class="edge from-top">"0"</text>
    <text class="from-top" x={-scale.y(crease)}>{plan.unit.number(crease)}</text>
    <text class="edge from-top last" x={-scale.y(plan.height)}>{plan.unit.show(plan.height)}</text>
  </g>
}

// The creases, each with its distance from the left edge below it.
view Creases(plan: Plan, face: Face, scale: Scale) {
  below = scale.y(plan.height + plan.bleed) + 10.0
  drop = extra_line(plan, scale)
  (left_drop, right_drop) = if face == :inside { (drop, 0.0) } else { (0.0, drop) }

  for i, line in plan.fold_lines(face) key i {
    <line
      class={if line.is_valley { "crease valley" } else { "crease mountain" }}
      x1={scale.x(line.left)}
      x2={scale.x(line.right)}
      y1={scale.y(line.top)}
      y2={if line.bottom < plan.height { scale.y(line.bottom) } else { below }}
    />
  }
  <text class="edge position" x="0" y={below + 18.0 + left_drop}>"0"</text>
  for crease in creases(plan.layout, plan.cross, face, :bottom) {
    <text class="position" x={scale.x(crease.at)} y={below + 18.0}>
      {plan.unit.number(crease.at)}
    </text>
  }
  <text class="edge position" x={sheet_width} y={below + 18.0 + right_drop}>
    {plan.unit.number(plan.layout.sheet)}
  </text>
}
