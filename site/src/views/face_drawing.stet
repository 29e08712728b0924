// Both faces of the flat sheet, as dimensioned drawings. face_placement.stet places their labels.
import extra/zoomable { Zoomable }
import ../rules/faces { Face, Span, creases, is_upside_down, role, spans }
import ../rules/folding { Row }
import ../rules/plan { Area, Plan }
import ./face_placement {
  Scale, Surround, label_for, role_drop, scale_for, sheet_width, surround_for, tag_box, tag_radius,
  tick_reach,
}

pub view Faces(plan: Plan) {
  <div class="faces">
    for face in Face.all { <FaceDrawing plan={plan} face={face}/> }
  </div>
  <ul class="legend">
    <li><span class="key bleed"></span>"Bleed, {plan.unit.show(plan.bleed)}, trimmed off"</li>
    <li><span class="key trim"></span>"Trimmed edge"</li>
    <li><span class="key safe"></span>"Safe for text"</li>
    <li><span class="key valley"></span>"Valley fold: closes toward you"</li>
    <li><span class="key mountain"></span>"Mountain fold: bends away"</li>
  </ul>
  for face in Face.all {
    turned = plan.upside_down(face)
    if turned.is_empty() { continue }
    <p class="turned-list">
      <strong>"Upside down on the {face.name}: {turned.join(", ")}."</strong>
      " Turn that artwork 180°, so that it’s upright once it’s folded."
    </p>
  }
}

view FaceDrawing(plan: Plan, face: Face) {
  scale = scale_for(plan)
  height = scale.y(plan.height)
  around = surround_for(plan, scale)
  (margin_x, margin_y) = (around.margin_x, around.margin_y)

  <figure class="face {face.name}" class.halved={plan.cross.is_halved()}>
    <figcaption>
      <strong>{face.label}</strong>
      " the {face.side} of the sheet"
      if scale.down != scale.across { ", with its height not to scale" }
    </figcaption>
    <Zoomable label="{face.label} face">
      <svg
        viewBox="{-margin_x} {-margin_y} {sheet_width + 2.0 * margin_x} {height + 2.0 * margin_y}"
        role="img"
        aria-label="The {face.name} face. Its figures are in the table of measurements."
      >
        <Rectangle class="bleed" area={plan.bleed_area()} scale={scale}/>
        // All of the paper goes first, since a narrow panel's name reaches over its neighbor.
        for row in plan.cross.rows() {
          for span in spans(plan.layout, face) {
            <Paper plan={plan} span={span} row={row} scale={scale}/>
          }
        }
        for row in plan.cross.rows() {
          for span in spans(plan.layout, face) {
            <PanelWords
              plan={plan}
              face={face}
              span={span}
              row={row}
              scale={scale}
              around={around}
            />
          }
        }
        <Rectangle class="trim" area={plan.trim_area()} scale={scale}/>
        <Creases plan={plan} face={face} scale={scale} around={around}/>
        if plan.cross.is_halved() {
          <RowFigures plan={plan} scale={scale} around={around}/>
        } else {
          <text
            class="edge"
            transform="translate({around.sheet_height_x} {height / 2.0}) rotate(-90)"
          >
            {plan.unit.show(plan.height)}
          </text>
        }
      </svg>
    </Zoomable>
  </figure>
}

view Rectangle(area: Area, scale: Scale, ...rect) {
  <rect
    x={scale.x(area.left)}
    y={scale.y(area.top)}
    width={scale.x(area.width)}
    height={scale.y(area.height)}
    ...
  />
}

view Paper(plan: Plan, span: Span, row: Row, scale: Scale) {
  <g class="panel panel-{span.panel}">
    <Rectangle class="paper" area={plan.panel_area(span, row)} scale={scale}/>
    if plan.safe_area(span, row) is some(safe) {
      <Rectangle class="safe" area={safe} scale={scale}/>
    }
  </g>
}

// A panel has its label in the middle. One at the sheet's top has its width above it.
view PanelWords(plan: Plan, face: Face, span: Span, row: Row, scale: Scale, around: Surround) {
  (left, right) = (scale.x(span.left), scale.x(span.right))
  area = plan.panel_area(span, row)
  (middle_x, middle_y) = ((left + right) / 2.0, scale.y(area.top) + scale.y(area.height) / 2.0)
  lift = if span.panel == 0 { around.cover_shift } else { 0.0 }

  <g class="words">
    <g transform="translate({middle_x} {middle_y})">
      <PanelLabel plan={plan} face={face} panel={span.panel} row={row} scale={scale}/>
    </g>
    if area.top == 0 {
      <path class="dimension" d={dimension_across(left, right, around.width_line_y)}/>
      <text class="width" x={middle_x} y={around.width_y - lift}>
        {plan.unit.number(area.width)}
      </text>
    }
  </g>
}

view PanelLabel(plan: Plan, face: Face, panel: Int, row: Row, scale: Scale) {
  is_turned = is_upside_down(plan.folding(), face, panel, row)
  label = label_for(plan, scale, is_turned)

  <text
    class="letter"
    y={label.name_y}
    transform="rotate({label.name_angle} 0 {label.name_middle_y})"
  >
    {plan.cross.panel_name(panel, row)}
  </text>
  <g transform="translate(0 {role_drop}) rotate({label.role_angle})">
    <text class="role" y={label.role_y}>{role(plan.folding(), face, panel, row).label}</text>
    if is_turned {
      <g class="upside-down" transform="translate(0 {label.tag_y})">
        <rect
          x={tag_box.left}
          y={tag_box.top}
          width={tag_box.width}
          height={tag_box.height}
          rx={tag_radius}
        />
        <text>"Upside down"</text>
      </g>
    }
  </g>
}

// The paths of dimension lines, with a tick at each end.
fn dimension_across(left: F64, right: F64, y: F64) -> Text {
  tick = "v{2.0 * tick_reach}"
  "M{left} {y - tick_reach} {tick} m0 {-tick_reach} H{right} m0 {-tick_reach} {tick}"
}

fn dimension_down(x: F64, top: F64, height: F64) -> Text {
  tick = "h{2.0 * tick_reach}"
  "M{x - tick_reach} {top} {tick} m{-tick_reach} 0 v{height} m{-tick_reach} 0 {tick}"
}

// The rows' heights on the left, and the cross crease's distance from the top edge on the right.
view RowFigures(plan: Plan, scale: Scale, around: Surround) {
  crease = plan.cross_crease_at()

  for row in plan.cross.rows() {
    (top, height) = (scale.y(plan.row_top(row)), scale.y(plan.row_height(row)))
    <path class="dimension" d={dimension_down(around.row_line_x, top, height)}/>
    <text
      class="height"
      transform="translate({around.row_height_x} {top + height / 2.0}) rotate(-90)"
    >
      {plan.unit.number(plan.row_height(row))}
    </text>
  }
  <g transform="translate({around.from_top_x} 0) rotate(-90)">
    <text class="edge from-top">"0"</text>
    <text class="from-top" x={-scale.y(crease)}>{plan.unit.number(crease)}</text>
    <text class="edge from-top last" x={-scale.y(plan.height)}>{plan.unit.show(plan.height)}</text>
  </g>
}

// The creases, each with its distance from the left edge below it.
view Creases(plan: Plan, face: Face, scale: Scale, around: Surround) {
  // The cover is at the inside's left edge, and at the outside's right one.
  drop = around.cover_shift
  (left_drop, right_drop) = if face == :inside { (drop, 0.0) } else { (0.0, drop) }

  for i, line in plan.fold_lines(face) key i {
    <line
      class={if line.is_valley { "crease valley" } else { "crease mountain" }}
      x1={scale.x(line.left)}
      x2={scale.x(line.right)}
      y1={scale.y(line.top)}
      y2={if line.bottom < plan.height { scale.y(line.bottom) } else { around.crease_end_y }}
    />
  }
  <text class="edge position" x="0" y={around.position_y + left_drop}>"0"</text>
  for crease in creases(plan.layout, plan.cross, face, :bottom) {
    <text class="position" x={scale.x(crease.at)} y={around.position_y}>
      {plan.unit.number(crease.at)}
    </text>
  }
  <text class="edge position" x={sheet_width} y={around.position_y + right_drop}>
    {plan.unit.number(plan.layout.sheet)}
  </text>
}
