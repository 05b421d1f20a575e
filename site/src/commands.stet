// The keys that give an order, apart from those that are held down to steer.
import widgets/shortcuts { Command }
import ./game
import ./wheel

pub type Order = speed_up | slow_down | cast_off | hurry

pub const commands: List<Command<Order>> = [
  Command { id: :speed_up, label: "More power", keys: "up" },
  Command { id: :slow_down, label: "Less power", keys: "down" },
  Command { id: :cast_off, label: "Cast off the line", keys: "c" },
  Command { id: :hurry, label: "Fast forward", keys: "f" },
]

// These go with A and D, for steering with the left hand.
const left_handed: List<Command<Order>> = [
  Command { id: :speed_up, label: "More power", keys: "w" },
  Command { id: :slow_down, label: "Less power", keys: "s" },
]

var listener = shortcuts.Listener()

pub fn press(event: KeyEvent) {
  wheel.hold_key(event)
  order = @listener.press(event, commands + left_handed) else return
  if event.repeat { return }
  match order {
    :speed_up => wheel.speed_up()
    :slow_down => wheel.slow_down()
    :cast_off => game.cast_off()
    :hurry => game.toggle_hurry()
  }
}
