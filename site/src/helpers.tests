// Steps that several of the page's tests take. At sea, a second is an hour.
import test_tabs { BoundingBox, BrowserTab, TestColor, css, open_blank_tab, wait }

pub const sea = "#sea"

// The frames are few, since each has to be painted.
pub fn set_sail(contract: Str = "The Cold River", has_touch_screen: Bool = false) -> BrowserTab {
  tab = open_blank_tab()
  if has_touch_screen { tab.add_touch_screen() }
  tab.visit("/")
  tab.set_frame_rate(4)
  tab.click(css(".offer", showing: contract))
  tab.click("Set sail")
  tab
}

pub fn text_of(tab: BrowserTab, selector: Str) -> Text { tab.texts(css(selector)).join(" ") }

pub fn engine(tab: BrowserTab) -> Text { text_of(tab, ".segmented [aria-pressed=true]") }

// Leads the tug round the berg, which the camera keeps in the middle of the window.
pub fn circle_berg(tab: BrowserTab) {
  tab.point_at(css(sea), 480.0, 400.0)
  tab.pointer_down()
  for step in 0..80 {
    if tab.is_enabled("Cast off") { break }
    angle = 3.6 + F64(step) * 0.2
    tab.point_at(css(sea), 640.0 + 170.0 * angle.cos(), 400.0 + 170.0 * angle.sin())
    wait(250ms)
  }

  tab.pointer_up()
  expect tab.is_enabled("Cast off")
}

// Reads a figure such as "1,200 t" or "85%".
pub fn number_in(tab: BrowserTab, selector: Str) -> Int {
  (figure, _) = text_of(tab, selector).replace(",", "").replace("%", "").cut(' ')
  figure.to_int() else panic("{selector} has no number")
}

// Checks that she has just rolled for the first time, at a cost of 3%. It needs a large window,
// since a small one leaves out the tons broken off.
pub fn expect_three_percent_broken(tab: BrowserTab) {
  broken = number_in(tab, "#broken")
  expect (F64(broken) / F64(broken + number_in(tab, "#kept"))).is_near(0.03, 0.0005)
}

pub fn is_in_window(box: BoundingBox, width: Int, height: Int) -> Bool {
  box.x >= 0.0
    and box.x + box.width <= F64(width)
    and box.y >= 0.0
    and box.y + box.height <= F64(height)
}

// The color of a place at sea, on a chart that shows 3,800 units across from (-300, -420).
pub fn color_on_chart(tab: BrowserTab, selector: Str, x: F64, y: F64) -> TestColor {
  scale = tab.bounding_box(css(selector)).width / 3800.0
  tab.color_at(css(selector), (x + 300.0) * scale, (y + 420.0) * scale)
}

// Each of the plan's orders, as its fields have it.
pub fn listed(tab: BrowserTab) -> List<Text> {
  List.filled_by(tab.count(css(".orders li")) - 1, at => {
    ["Time", "Course", "Power"].map(field => tab.value("{field} of order {at + 1}")).join(" ")
  })
}

pub fn add_order(tab: BrowserTab, day: Int, hour: Int, course: Str, power: Str = "Full") {
  tab.type("Day", "{day}")
  tab.type("Hour", "{hour.zero_pad(2)}:00")
  tab.type("Course", course)
  tab.type("Power", power)
  tab.click("Add order")
}
