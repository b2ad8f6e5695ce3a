// Helpers for the tests that use the page, and read its words. Those that read the picture are in
// pixels.tests.
import shading { Vec2 }
import test_tabs { BoundingBox, BrowserTab, css, open_blank_tab, wait }
import ./opening { in_upper_trap }

// This is long enough for the page to show what has just been done.
pub const two_frames = 140ms

// ## Opening

// Drawing in software is slow, so nothing is drawn until `let_pass`. In a window this wide, column
// x is 3x pixels from the left.
pub fn visit_world(tab: BrowserTab) {
  tab.add_gpu()
  tab.resize(957, 600)
  tab.set_frame_rate(15)
  tab.set_gpu_drawing(false)
  tab.visit("/")
}

// A new page, on which these buttons are clicked at once. Rivers starts on, and Traps off.
pub fn open_page(clicks: [Str], width: Int = 1280, height: Int = 720) -> BrowserTab {
  tab = open_blank_tab()
  visit_world(tab)
  tab.resize(width, height)
  for button in clicks { tab.click(button) }
  wait(two_frames)
  tab
}

// The page with Rivers off, 15 seconds after one press of Oil in the upper trap at 3.3 km.
pub fn open_with_pool() -> BrowserTab {
  tab = open_page(["Rivers"])
  press_at(tab, in_upper_trap, tool: "Oil")
  wait(15s)
  tab
}

// The page, with the rivers stopped a third of a second after the next clay has begun to settle.
pub fn open_with_new_clay(width: Int, height: Int) -> BrowserTab {
  tab = open_blank_tab()
  visit_world(tab)
  tab.resize(width, height)
  while not tab.texts(css("dd")).has("25.8 million years") { wait(67ms) }
  wait(333ms)
  tab.click("Rivers")
  tab
}

pub fn begin_landscape(tab: BrowserTab, name: Str) {
  tab.click("New landscape")
  tab.click(name)
}

// ## Pointing and pressing

pub fn point_at(tab: BrowserTab, at: Vec2) {
  tab.point_at(css("canvas"), F64(at.x), F64(at.y))
  wait(two_frames)
}

// This leaves the pointer down, for a test that looks or drags before it lets go.
pub fn begin_press(tab: BrowserTab, at: Vec2) {
  tab.point_at(css("canvas"), F64(at.x), F64(at.y))
  tab.pointer_down()
}

// One whole press, after choosing `tool` if that's given. One that isn't held falls between two
// frames, so the page has yet to act on it.
pub fn press_at(tab: BrowserTab, at: Vec2, tool: Str? = none, held: Duration = 0s) {
  tab.set_gpu_drawing(false)
  if tool is some(button) { tab.click(button) }
  begin_press(tab, at)
  wait(held)
  tab.pointer_up()
}

pub fn change_bed(tab: BrowserTab, at: Vec2, into: Str) {
  tab.click(into)
  press_at(tab, at, tool: "Change", held: two_frames)
}

// ## Reading

pub fn advice_in(tab: BrowserTab) -> Text { tab.texts(css(".title p"))[0] }

pub fn buttons_on(tab: BrowserTab) -> List<Text> { tab.texts(css("[aria-pressed=true]")) }

// This is empty where there's no note.
pub fn note_at(tab: BrowserTab, at: Vec2) -> Text {
  tab.set_gpu_drawing(false)
  point_at(tab, at)
  tab.texts(css(".note")).first() else ""
}

// The number that one of the figures begins with, such as "Age" or "Pumped".
pub fn figure(tab: BrowserTab, name: Str) -> F64 {
  row = tab.texts(css("dt")).find(name) else panic("there's such a figure")
  tab.texts(css("dd"))[row].cut(' ').0.to_float() else panic("it's a number")
}

pub fn numbers_in(text: Str) -> List<F64> {
  text.words().list().filter_map(word => word.to_float())
}

// ## Layout

pub fn is_inside(tab: BrowserTab, selector: Str, width: Int, height: Int) -> Bool {
  tab.bounding_boxes(css(selector)).all(box => {
    box.x >= 0
      and box.y >= 0
      and box.x + box.width <= F64(width)
      and box.y + box.height <= F64(height)
  })
}

pub fn has_overlapping_labels(tab: BrowserTab) -> Bool {
  boxes = tab.bounding_boxes(css(".label"))
  for k, box in boxes {
    if boxes[..k].any(other => other.overlaps(box)) { return true }
  }

  false
}

// Every button is in the window, with its name inside it and clear of the next one's.
pub fn expect_readable_tools(tab: BrowserTab, width: Int, height: Int) {
  expect is_inside(tab, "button", width, height)
  (buttons, names) =
    (tab.bounding_boxes(css(".tools button")), tab.bounding_boxes(css(".tools span")))
  expect names.size == 9
  for k, name in names {
    expect buttons[k].x <= name.x and name.x + name.width <= buttons[k].x + buttons[k].width
    spaced = BoundingBox { ..name, x: name.x - 5, width: name.width + 10 }
    expect not names[..k].any(other => other.overlaps(spaced))
  }
}

pub fn expect_clear_advice(tab: BrowserTab) {
  expect not tab.bounding_box(css(".title")).overlaps(tab.bounding_box(css(".figures")))
}
