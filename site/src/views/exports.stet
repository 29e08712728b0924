// Taking the measurements to a design program, or to a printer.
import browser
import icons { Icon }

import ../export/printers_note
import ../export/template
import ../rules/faces { Face }
import ../rules/plan { Plan }
import ../state
import ./clipboard

fn download(plan: Plan, face: Face) {
  Files.download(File([template.svg(plan, face)], template.file_name(plan, face)))
}

pub view Exports(plan: Plan) {
  <div class="row toolbar">
    for face in Face.all {
      <button on.click={download(plan, face)}>
        <Icon name={icons.download}/>"{face.label} template (SVG)"
      </button>
    }
    <button
      class="primary"
      on.click={clipboard.copy_text(
        printers_note.write(state.current, plan),
        "Measurements copied.",
      )}
    >
      <Icon name={icons.clipboard_list}/>
      "Copy for your printer"
    </button>
  </div>
}
