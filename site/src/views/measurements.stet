// The figures to type into a design program, with a row for each panel.
import fields
import extra/data_table
import ../rules/faces { Face, span }
import ../rules/fold { letter }
import ../rules/plan { Plan }

data PanelRow { panel: Int, width: Text, outside: Text, inside: Text, safe: Text }
pub PanelRow is fields.Fields

fn panel_row(plan: Plan, panel: Int) -> PanelRow {
  safe = plan.safe_area(span(plan.layout, :inside, panel))
  PanelRow {
    panel,
    width: plan.unit.show(plan.layout.widths[panel]),
    outside: extent(plan, :outside, panel),
    inside: extent(plan, :inside, panel),
    safe: safe.map(area => plan.unit.show_size(area.width, area.height)) else "No room",
  }
}

fn extent(plan: Plan, face: Face, panel: Int) -> Text {
  place = span(plan.layout, face, panel)
  "{plan.unit.number(place.left)} to {plan.unit.show(place.right)}"
}

pub view Measurements(plan: Plan) {
  live columns = [
    data_table.column("letter", "Panel", has_data: false),
    data_table.column("width", "Panel width", sortable: false, numeric: true),
    data_table.column("outside", "Outside, from left", sortable: false, numeric: true),
    data_table.column("inside", "Inside, from left", sortable: false, numeric: true),
    data_table.column("safe", "Safe for text", sortable: false, numeric: true),
  ]
  live rows = List.filled_by(plan.layout.fold.panels, panel => panel_row(plan, panel))
  live table = data_table.table(@rows, row => "{row.panel}", @columns)

  <data_table.Table table={@table} label="Measurements" class="measurements">
    view cell(row, field) {
      if field == "letter" {
        <span class="swatch panel panel-{row.panel}">{letter(row.panel)}</span>
      } else {
        "{@table.cell_text(row, field)}"
      }
    }
  </data_table.Table>
  <p class="muted">
    <strong class="sum">
      "{plan.layout.widths.map(width => plan.unit.number(width)).join(" + ")} = "
      {plan.unit.show(plan.layout.sheet)}
    </strong>
    ". Positions are measured from the trimmed edge, and not from the edge of the bleed."
  </p>
}
