// Drops the second half of a double click unless it lands on what the first half hit. Stet's own
// guard lets through a double click on a row, and a button that has changed its label.
import browser
import ./board/drag

// A button's name is part of it, since "Remove day 4" becomes "Remove day 3".
data Aim { element: Element, name: Text? }

var first_half: Aim? = none

// Its listeners run before any handler of the page, for as long as the caller's element lasts.
pub fn guard() {
  window.on_mousedown(event => press(event), capture: true)
  window.on_click(event => drop_if_stray(event), capture: true)
  window.on_dblclick(event => drop_if_stray(event), capture: true)
}

fn press(event: MouseEvent) {
  if event.detail < 2 { @first_half = aim_of(event) }

  // A job is grabbed by the pointer's own event, which comes first and has no count of clicks.
  if is_stray(event) { drag.cancel() }
  drop_if_stray(event)
}

fn drop_if_stray(event: MouseEvent) {
  if is_stray(event) {
    event.prevent_default()
    event.stop_immediate_propagation()
  }
}

fn is_stray(event: MouseEvent) -> Bool { event.detail >= 2 and aim_of(event) != @first_half }

fn aim_of(event: MouseEvent) -> Aim? {
  target = try event.target_element
  control = target.closest("button, label") else return Aim { element: target, name: none }
  Aim { element: control, name: control.get_attribute("aria-label") else control.text_content }
}
