// Follows the presses on the whole page, for what a button's own click doesn't tell.
import browser

// This goes up as a pointer lands, and as a key goes down or comes up. So it's the same for all
// that one press sets off, such as leaving a field and then clicking a button.
pub var serial = 0

// Whether a button that acts now was worked by a key, and not by a pointer.
pub var is_by_key = false

// The button that each finger landed on, if it was available.
var touched = Map<Int, HTMLButtonElement>()

// Whether two fingers have been down at once since the screen was last clear.
var is_crowded = false

// These hear an event before any of the page's handlers do.
pub fn listen() {
  window.on_keydown(event => strike(event), capture: true)
  window.on_keyup(_ => @serial += 1, capture: true)
  window.on_pointerdown(event => land(event), capture: true)
  window.on_pointerup(event => lift(event), capture: true)
  window.on_pointercancel(event => _ = @touched.swap_remove(event.pointer_id), capture: true)
  window.on_touchend(event => end_touch(event), capture: true)
}

fn strike(event: KeyboardEvent) {
  if event.repeat { return }
  @serial += 1
  @is_by_key = true
}

fn land(event: browser.PointerEvent) {
  @serial += 1
  if event.pointer_type != "touch" { return }
  @is_crowded = not event.is_primary
  if button_under(event) is some(button) { @touched[event.pointer_id] = button }
}

fn lift(event: browser.PointerEvent) {
  @is_by_key = false

  // A browser takes two fingers for a gesture, and clicks for neither, so that's done here.
  button = @touched.swap_remove(event.pointer_id) else return
  if @is_crowded and button_under(event) == button { click(button) }
}

// If some browser did click for one, the button would act twice.
fn end_touch(event: TouchEvent) {
  if @is_crowded and event.cancelable { event.prevent_default() }
}

action click(button: HTMLButtonElement) {
  overlap if running

  // A lone finger's tap moves the focus too, with no ring or tooltip.
  button.focus(focus_visible: false)
  _ = await button.dispatch_event(MouseEvent("click", detail: 1, bubbles: true, cancelable: true))
}

fn button_under(event: browser.PointerEvent) -> HTMLButtonElement? {
  element = try document.element_from_point(event.client_x, event.client_y)
  element.closest("button:enabled:not([aria-disabled=true])")
}
