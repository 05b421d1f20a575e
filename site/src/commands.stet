// The keys that work at sea. Those that are held down to steer are passed to the wheel.
import widgets/shortcuts { Command }
import ./game
import ./planning
import ./presses
import ./screens
import ./sounds
import ./wheel

pub type Shortcut = speed_up | slow_down | plan | cast_off | hurry | skip | mute | pause

pub const commands: List<Command<Shortcut>> = [
  Command { id: :speed_up, label: "More power", keys: "up" },
  Command { id: :slow_down, label: "Less power", keys: "down" },
  Command { id: :plan, label: "Plan the tow", keys: "l" },
  Command { id: :cast_off, label: "Cast off the line", keys: "c" },
  Command { id: :hurry, label: "Fast forward", keys: "f" },
  Command { id: :skip, label: "Skip to the next order", keys: "n" },
  Command { id: :mute, label: "Sound on or off", keys: "m" },
  Command { id: :pause, label: "Pause", keys: "p" },
]

// These do the same as others, so the help doesn't list them.
const alternatives: List<Command<Shortcut>> = [
  Command { id: :speed_up, label: "More power", keys: "w" },
  Command { id: :slow_down, label: "Less power", keys: "s" },
  Command { id: :pause, label: "Pause", keys: "escape" },
]

pub fn press(event: KeyEvent) {
  if screens.current != :sailing { return }
  wheel.hold_key(event)
  shortcut = presses.command_of(event, commands + alternatives) else return
  match shortcut {
    :speed_up => game.ring(wheel.faster)
    :slow_down => game.ring(wheel.slower)
    :plan => planning.open()
    :cast_off => game.cast_off()
    :hurry => game.toggle_hurry()
    :skip => game.skip_to_order()
    :mute => sounds.toggle_mute()
    :pause => screens.pause()
  }
}
