// Makes a click or a tap straight from a field take that field's entry, and then do its own job.
//
// A field takes its entry when it loses the focus, so all of this is about when the focus moves.
import browser

// Listens to the whole page, for as long as the task that calls it lasts.
pub fn take_entries_at_release() {
  document.on_mousedown(event => hold_focus(event), capture: true)
  document.on_mouseup(_ => release_focus(), capture: true)
  document.on_pointerup(event => focus_slider(event))
}

// The control that gets the focus at the release.
var pressed: HTMLElement? = none

// Taking an entry can add or remove a message, which would move a pressed control out from under
// the pointer. So the focus stays in the field until the release.
fn hold_focus(event: MouseEvent) {
  @pressed = none
  if event.button != 0 or document.query_selector(".field input:focus") is none { return }
  target = event.target?.as<Element>() else return

  // A field, a list or a slider does its job at the press, and needs the focus for it.
  if target.closest("select, input:not([type=checkbox])") is not none { return }
  @pressed = target.closest("button, label")?.as<HTMLElement>()
  if @pressed is not none { event.prevent_default() }
}

// By now the browser has settled what was clicked, and it runs that control's handler once the new
// figures are drawn.
fn release_focus() {
  @pressed.take()?.focus(focus_visible: false, prevent_scroll: true)
}

// A finger works a slider without giving it the focus, so a field would keep its entry.
fn focus_slider(event: browser.PointerEvent) {
  slider = event.target?.as<Element>()?.closest("input[type=range]") else return
  Window.focus(slider.id)
}
