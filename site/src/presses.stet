// What counts as a fresh press. A press is one landing of a pointer or one stroke of a key, and it
// acts once. All of the page's own rules about that are here, and these differences are meant.
//
// - A held key's repeats aren't fresh, so they give no command, close no dialog, and work neither
//   Skip nor a waiting button. Fields and other buttons are left to the browser and to Stet.
// - Steering is meant to be held, so there a repeat does count, unless a skip dropped its key.
// - The sea waits after a pointer closes a dialog, and a waiting button after it appears.
// - A press that has a typed course refused can't also hide the reason.
// - A finger's tap counts even if another finger is down.
import browser
import widgets/shortcuts { Command }

// The second half of a double click or tap comes within this time.
const sea_wait = 500ms

// Nobody can tell which skip is the last, so a press too many can come this long after it.
const button_wait = 2s

// A screen reader can click a button with neither a key nor a pointer.
type Means = key | pointer | neither

// What made the press that's acting now.
var means = Means.neither

// These hear an event before any of the page's handlers do.
pub fn listen() {
  window.on_keydown(event => strike(event), capture: true)
  window.on_keyup(_ => set_refused(false), capture: true)
  window.on_pointerdown(event => land(event), capture: true)
  window.on_pointerup(event => lift(event), capture: true)
  window.on_pointercancel(event => _ = @touched.swap_remove(event.pointer_id), capture: true)
  window.on_touchend(event => end_touch(event), capture: true)
  window.on_click(event => hear_click(event), capture: true)
}

fn strike(event: KeyboardEvent) {
  if event.repeat { return }
  @means = :key
  set_refused(false)
}

fn land(event: browser.PointerEvent) {
  set_refused(false)
  if event.pointer_type == "touch" { land_finger(event) }
}

fn lift(event: browser.PointerEvent) {
  @means = :pointer
  lift_finger(event)
}

// `detail` counts a pointer's clicks.
fn hear_click(event: MouseEvent) {
  if @means == :pointer and event.detail == 0 { @means = :neither }
}

// Held keys

var listener = shortcuts.Listener()

// The keys that were steering at a skip, by their codes, until each is struck afresh.
var dropped_keys = Set<Text>()

// The command that a fresh key gives, if any.
pub fn command_of<T: Copy>(event: KeyEvent, commands: [Command<T>]) -> T? {
  command = @listener.press(event, commands)
  if event.repeat { none } else { command }
}

// The name of a fresh key in a dialog, or else "". The browser would close the dialog on a repeat
// of the Escape that opened it, or that had a course refused.
pub fn key_in_dialog(event: KeyEvent) -> Text {
  name = shortcuts.keys_of(event) else ""
  if name == "escape" { ignore_repeat(event) }
  if event.repeat { "" } else { name }
}

// Keeps the browser from acting on a repeat.
pub fn ignore_repeat(event: KeyEvent) {
  if event.repeat { event.prevent_default() }
}

// A skip carries out an order, so a key that was steering mustn't take the wheel back by repeating.
pub fn drop_key(code: Str) { _ = @dropped_keys.add(code) }

pub fn may_steer(event: KeyEvent) -> Bool {
  if not event.repeat { _ = @dropped_keys.swap_remove(event.code) }
  not @dropped_keys.has(event.code)
}

// Waits

// While this is true, the sea takes no new press.
pub var is_sea_waiting = false

// A pointer that closes a dialog is left over the sea, where a double click would steer.
pub action note_dialog_closed() {
  restart if running

  @is_sea_waiting = @means != :key
  await sleep(sea_wait)
  @is_sea_waiting = false
}

// A button that takes only a press that began after its wait. It isn't `disabled` meanwhile, since
// it would then get the focus late, and scroll the page.
pub view WaitingButton(on.press, children: view(), ...button) {
  var is_waiting = true
  var is_pointer_fresh = false

  task wait_for_stray_presses {
    await sleep(button_wait)
    @is_waiting = false
  }

  fn ignore_early_key(event: KeyEvent) {
    if (@is_waiting or event.repeat) and event.key is "Enter" | " " { event.prevent_default() }
  }

  fn press() {
    if not @is_waiting and (@is_pointer_fresh or @means != :pointer) { await on.press() }
  }

  <button
    aria-disabled={@is_waiting}
    on.pointerdown={@is_pointer_fresh = not @is_waiting}
    on.keydown={ignore_early_key(event)}
    on.click={await press()}
    ...
  >
    children()
  </button>
}

// Refusals

// A typed course is refused as its field is left, by a press that's meant for something else. This
// is true for the rest of that press, while nobody can have read the reason. It ends when a pointer
// lands, or a key goes down or comes up.
pub var is_refused = false

pub fn set_refused(value: Bool) { @is_refused = value }

// Second fingers

// The button that each finger landed on, if it was available.
var touched = Map<Int, HTMLButtonElement>()

// Whether two fingers have been down at once since the screen was last clear.
var is_crowded = false

fn land_finger(event: browser.PointerEvent) {
  @is_crowded = not event.is_primary
  if button_under(event) is some(button) { @touched[event.pointer_id] = button }
}

// A browser takes two fingers for a gesture, and clicks for neither, so that's done here.
fn lift_finger(event: browser.PointerEvent) {
  button = @touched.swap_remove(event.pointer_id) else return
  if @is_crowded and button_under(event) == button { click(button) }
}

// If some browser did click for one, the button would act twice.
fn end_touch(event: TouchEvent) {
  if @is_crowded and event.cancelable { event.prevent_default() }
}

action click(button: HTMLButtonElement) {
  overlap if running

  // A lone finger's tap moves the focus too, with no ring or tooltip.
  button.focus(focus_visible: false)
  _ = await button.dispatch_event(MouseEvent("click", detail: 1, bubbles: true, cancelable: true))
}

fn button_under(event: browser.PointerEvent) -> HTMLButtonElement? {
  element = try document.element_from_point(event.client_x, event.client_y)
  element.closest("button:enabled:not([aria-disabled=true])")
}
