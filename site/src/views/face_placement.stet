// Where the words and figures go in a face's drawing. Lengths are in the drawing's own units, from
// the top left corner of the trimmed sheet.
//
// The type is sized in face_drawing.css. A length that has to change with a size there names its
// class, and the `expect`s say which lengths have to leave room for which others.
import ../rules/plan { Area, Plan }

// The sheet is always drawn at the same width, so that its figures have room. A very tall or very
// short one is squeezed or stretched to a height that can be read.
pub const sheet_width = 540.0
const tallest_sheet = 860.0

// A halved sheet has two rows of labels, figures on both sides, and larger type for `.role`.
// `side_margin` is outside the bleed, and `role_length` is the room that the longest role needs.
table Sheet | shortest: F64 | side_margin: F64 | role_length: F64 {
  whole     | 130.0         | 30.0             | 105.0
  halved    | 320.0         | 36.0             | 125.0
}

fn sheet_of(plan: Plan) -> Sheet {
  if plan.cross.is_halved() { :halved } else { :whole }
}

pub data Scale { across: F64, down: F64 }

pub fn scale_for(plan: Plan) -> Scale {
  (across, height) = (sheet_width / F64(plan.layout.sheet), F64(plan.height))
  Scale { across, down: across.clamp(sheet_of(plan).shortest / height, tallest_sheet / height) }
}

pub fn Scale.x(self, ticks: Int) -> F64 { F64(ticks) * @across }
pub fn Scale.y(self, ticks: Int) -> F64 { F64(ticks) * @down }

// These follow the size of `text`: a figure's height, a line of figures, and the least that a panel
// can be for the figures at its middle and its edges to stay clear of their neighbors.
const figure_height = 15.0
const figure_line = 18.0
const room_for_figures = 60.0

// Going out from the bleed, above or beside the sheet, there's a gap, a dimension line, another
// gap, and then the line's figure. A tick reaches to both sides of the line at each end.
const dimension_gap = 12.0
const figure_gap = 8.0
const figure_offset = dimension_gap + figure_gap
pub const tick_reach = 4.0

// Below the sheet, a crease runs on past the bleed, and its position is on the next line.
const crease_overhang = 10.0

// The room above and below the bleed.
const end_margin = 40.0

expect tick_reach < figure_gap
expect end_margin >= figure_offset + figure_height and end_margin > crease_overhang + figure_line
expect Sheet.halved.side_margin >= figure_offset + figure_height
expect Sheet.whole.side_margin > figure_line

// What's around the sheet. A figure's place is that of its baseline.
pub data Surround {
  // How far the picture reaches past the trimmed sheet.
  margin_x: F64,
  margin_y: F64,
  // Above it are the panels' widths.
  width_line_y: F64,
  width_y: F64,
  // Below it are the creases' positions.
  crease_end_y: F64,
  position_y: F64,
  // On the left is a whole sheet's height, or else a halved one's rows.
  sheet_height_x: F64,
  row_line_x: F64,
  row_height_x: F64,
  // On the right is the cross crease's position.
  from_top_x: F64,
  // A short cover can be too narrow for its figures. Then its width goes this much higher than the
  // others, and its edge's position this much lower.
  cover_shift: F64,
}

pub fn surround_for(plan: Plan, scale: Scale) -> Surround {
  (bleed_x, bleed_y) = (scale.x(plan.bleed), scale.y(plan.bleed))
  cover_shift = if scale.x(plan.layout.widths[0]) < room_for_figures { figure_line } else { 0.0 }
  margin_x = bleed_x + sheet_of(plan).side_margin
  (width_line_y, row_line_x) = (-bleed_y - dimension_gap, -bleed_x - dimension_gap)
  crease_end_y = scale.y(plan.height + plan.bleed) + crease_overhang
  Surround {
    margin_x,
    margin_y: bleed_y + end_margin + cover_shift,
    width_line_y,
    width_y: width_line_y - figure_gap,
    crease_end_y,
    position_y: crease_end_y + figure_line,
    sheet_height_x: figure_line - margin_x,
    row_line_x,
    row_height_x: row_line_x - figure_gap,
    from_top_x: sheet_width + bleed_x + figure_offset,
    cover_shift,
  }
}

// A panel's label has its name, then its role, and then a tag if it's upside down. The name's
// baseline is at the panel's middle, and the role is centered this far below.
pub const role_drop = 22.0

// From the name's baseline to the middle of its letters, which follows the size of `.letter`.
const name_half_height = 11.0

// The tag's box is around its words, and follows the size of `.upside-down text`. It's centered
// `tag_drop` below the role.
pub const tag_box = Area { left: -56, top: -12, width: 112, height: 23 }
pub const tag_radius = 5.0
const tag_drop = 24.0

// When the role runs up a panel, the name stands this far above the room that the role needs. A tag
// is then beside the role, and both move over by `tag_shift`, to share the panel's middle.
const name_gap = 1.5
const tag_shift = 14.0

// Only a halved sheet has tags, and even its shortest rows hold a role that runs up them.
expect F64(tag_box.width) <= Sheet.halved.role_length
expect Sheet.halved.role_length <= Sheet.halved.shortest / 2.0
expect Sheet.whole.role_length <= Sheet.whole.shortest

// The name's places are from the panel's middle. Those of the role and the tag are from
// `role_drop` below that, and are turned about that point by `role_angle`. Angles are in degrees.
pub data Label {
  name_y: F64,
  name_middle_y: F64,
  name_angle: Int,
  role_angle: Int,
  role_y: F64,
  tag_y: F64,
}

// If a role wouldn't fit across every panel, they all run up them. An upside-down panel has its
// name turned as its artwork has to be.
pub fn label_for(plan: Plan, scale: Scale, is_upside_down: Bool) -> Label {
  role_length = sheet_of(plan).role_length
  runs_up = plan.layout.widths.any(width => scale.x(width) < role_length)
  name_y = if runs_up { role_drop - role_length / 2.0 - name_gap } else { 0.0 }
  role_y = if runs_up and is_upside_down { -tag_shift } else { 0.0 }
  Label {
    name_y,
    name_middle_y: name_y - name_half_height,
    name_angle: if is_upside_down { 180 } else { 0 },
    role_angle: if runs_up { -90 } else { 0 },
    role_y,
    tag_y: role_y + tag_drop,
  }
}
