// Which screen is showing, and the way into and out of the two dialogs.
import ./presses
import ./wheel

pub type Screen = title | sailing | paused | planning | arrival

pub var current = Screen.title
pub live is_dialog_open = @current is :paused | :planning

pub fn show(screen: Screen) { @current = screen }

// A key or a finger that's let go while a dialog is open may never be reported.
fn open_dialog(dialog: Screen) {
  wheel.let_go()
  if @current == :sailing { @current = dialog }
}

pub fn pause() { open_dialog(:paused) }
pub fn open_plan() { open_dialog(:planning) }

pub fn resume() {
  if @is_dialog_open { @current = :sailing }
  presses.note_dialog_closed()
}

task pause_when_left {
  loop {
    await Window.wait_for(["blur"])
    pause()
  }
}
