// Each way in which the page's tests press something.
import test_tabs { BrowserTab, css }
import ./helpers { sea }

// A point that's measured from its target's top left corner.
pub data Spot { target: Text, x: F64 = 15.0, y: F64 = 15.0 }

pub fn on_sea(x: F64, y: F64) -> Spot { Spot { target: css(sea), x, y } }
pub fn on_heading(selector: Str) -> Spot { Spot { target: css(selector), x: 5.0, y: 5.0 } }

// A finger that rests somewhere else during a tap, and whether it lands and lifts before the one
// that taps.
pub data OtherFinger { spot: Spot, lands_first: Bool = true, lifts_first: Bool = false }

// A key is held until it repeats, with the focus on the target.
pub type Way = mouse | finger | two_fingers(other: OtherFinger) | key(name: Text)

// The first finger is left for resting or steering.
const tapping_finger = 2

pub fn begin_press(tab: BrowserTab, way: Way, spot: Spot) {
  match way {
    :mouse => {
      tab.point_at(spot.target, spot.x, spot.y)
      tab.pointer_down()
    }
    :finger => tab.finger_down(spot.target, spot.x, spot.y, finger: tapping_finger)
    :two_fingers(other) => {
      if other.lands_first { rest_finger(tab, other.spot) }
      begin_press(tab, :finger, spot)
      if not other.lands_first { rest_finger(tab, other.spot) }
      if other.lifts_first { tab.finger_up() }
    }
    :key(name) => {
      tab.focus(spot.target)
      tab.key_down(name)
    }
  }
}

pub fn end_press(tab: BrowserTab, way: Way) {
  match way {
    :mouse => tab.pointer_up()
    :finger => tab.finger_up(finger: tapping_finger)
    :two_fingers(other) => {
      end_press(tab, :finger)
      if not other.lifts_first { tab.finger_up() }
    }
    :key(name) => {
      tab.key_repeat(name)
      tab.key_up(name)
    }
  }
}

pub fn press_at(tab: BrowserTab, way: Way, spot: Spot) {
  begin_press(tab, way, spot)
  end_press(tab, way)
}

pub fn press(tab: BrowserTab, way: Way, target: Str) { press_at(tab, way, Spot { target }) }

fn rest_finger(tab: BrowserTab, spot: Spot) { tab.finger_down(spot.target, spot.x, spot.y) }

// Escape leaves the focus where it is.
pub type Closing = carry_on(way: Way) | outside | held_escape

pub fn closings_by_pointer() -> List<Closing> {
  beside_heading = Way.two_fingers(OtherFinger { spot: on_heading("dialog h2") })
  [:carry_on(:mouse), :carry_on(:finger), :carry_on(beside_heading), :outside]
}

pub fn close_dialog(tab: BrowserTab, closing: Closing) {
  match closing {
    :carry_on(way) => press(tab, way, "Carry on")
    :outside => press_at(tab, :mouse, Spot { target: css("dialog"), x: -8.0, y: 300.0 })
    :held_escape => {
      tab.key_down("escape")
      end_press(tab, :key("escape"))
    }
  }
}
