// Starting over, going back to an earlier design, printing, and passing a design on as a link.
import browser
import icons { Icon }
import json
import router
import widgets/menus
import widgets/toasts

import ../rules/design { Design }
import ../state
import ./clipboard

fn page_path() -> Text { router.url.cut('#').0.cut('?').0 }

fn copy_link() {
  query: Href = "?design={json.encode(state.current)}"
  clipboard.copy_text("{window.origin}{page_path()}{query}", "Link copied.")
}

// The design is taken out of the address, or a reload would undo whatever was changed since.
task open_link {
  shared = router.query("design") else return
  if Href.on_this_site(page_path()) is some(plain) { router.replace(plain) }
  if json.try_decode<Design>(shared) is some(opened) {
    state.replace_design(opened, "Opened the design in this link.")
  } else {
    toasts.show("This link is damaged, so its design wasn’t opened.", kind: :error, duration: 0s)
  }
}

pub view Toolbar() {
  <div class="row toolbar">
    <button class="ghost" on.click={copy_link()}><Icon name={icons.link}/>"Copy link"</button>
    <button class="ghost" on.click={Window.print()}><Icon name={icons.printer}/>"Print"</button>
    <button
      class="ghost"
      disabled={state.current == state.starting_design}
      on.click={state.replace_design(state.starting_design, "Started over.")}
    >
      <Icon name={icons.rotate_ccw}/>
      "Start over"
    </button>
    if not state.earlier_to_offer.is_empty() { <EarlierMenu/> }
  </div>
}

fn summary(design: Design) -> Text {
  size = design.unit.show_size(design.ticks(:width), design.ticks(:height))
  "{design.folding().title()}, {size}, {design.grammage} gsm"
}

view EarlierMenu() {
  <menus.Menu class="ghost">
    view label() { <Icon name={icons.history}/>"Earlier designs" }
    for i, design in state.earlier_to_offer key i {
      <menus.MenuItem on.click={state.replace_design(design, "Went back to an earlier design.")}>
        {summary(design)}
      </menus.MenuItem>
    }
  </menus.Menu>
}
