// The figures to type into a design program, with a row for each panel.
import fields
import extra/data_table
import ../rules/faces { Face, span }
import ../rules/folding { Row }
import ../rules/plan { Plan }

data PanelRow {
  panel: Int,
  name: Text,
  size: Text,
  from_top: Text,
  outside: Text,
  inside: Text,
  safe: Text,
}

pub PanelRow is fields.Fields

fn panel_row(plan: Plan, panel: Int, row: Row) -> PanelRow {
  (unit, place) = (plan.unit, span(plan.layout, :inside, panel))
  (whole, safe) = (plan.panel_area(place, row), plan.safe_area(place, row))
  PanelRow {
    panel,
    name: plan.cross.panel_name(panel, row),
    size: if plan.cross.is_halved() {
      unit.show_size(whole.width, whole.height)
    } else {
      unit.show(whole.width)
    },
    from_top: "{unit.number(whole.top)} to {unit.show(whole.top + whole.height)}",
    outside: extent(plan, :outside, panel),
    inside: extent(plan, :inside, panel),
    safe: safe.map(area => plan.unit.show_size(area.width, area.height)) else "No room",
  }
}

fn extent(plan: Plan, face: Face, panel: Int) -> Text {
  place = span(plan.layout, face, panel)
  "{plan.unit.number(place.left)} to {plan.unit.show(place.right)}"
}

// The columns of figures, each by its field.
fn headings(plan: Plan) -> List<(Literal, Str)> {
  is_halved = plan.cross.is_halved()
  var columns: List<(Literal, Str)> = [
    ("size", if is_halved { "Panel size" } else { "Panel width" }),
    ("outside", "Outside, from left"),
    ("inside", "Inside, from left"),
  ]
  if is_halved { columns.push(("from_top", "From top")) }
  columns.push(("safe", "Safe for text"))
  columns
}

pub view Measurements(plan: Plan) {
  live columns = [data_table.column("letter", "Panel", has_data: false)] + headings(plan)
    .map(((field, heading)) => data_table.column(field, heading, sortable: false, numeric: true))
  live rows = plan.folding().panels().map(((panel, row)) => panel_row(plan, panel, row))
  live table = data_table.table(@rows, row => row.name, @columns)

  <data_table.Table table={@table} label="Measurements" class="measurements">
    view cell(row, field) {
      if field == "letter" {
        <span class="swatch panel panel-{row.panel}">{row.name}</span>
      } else {
        "{@table.cell_text(row, field)}"
      }
    }
  </data_table.Table>
  <p class="muted">
    <strong class="sum">
      "{plan.layout.widths.map(width => plan.unit.number(width)).join(" + ")} = "
      {plan.unit.show(plan.layout.sheet)}
    </strong>
    if plan.cross.is_halved() {
      " across, and "
      <strong class="sum">
        "{Row.all.map(row => plan.unit.number(plan.row_height(row))).join(" + ")} = "
        {plan.unit.show(plan.height)}
      </strong>
      " down"
    }
    ". Positions are measured from the trimmed edge, and not from the edge of the bleed."
  </p>
}
