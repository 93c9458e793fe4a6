// What a test does to the page as its keeper, and what it reads back.
import json
import test_tabs { BrowserTab, css, open_blank_tab, wait }
import ../picture/perspective { Point }
import ../rules/atlas { Figure }
import ../rules/cave { Cave }
import ../rules/saves { Saved }
import ../rules/space { Spot }
import ./saved_texts { text_of_save }

// This is spelled apart from the page's, so that a change there fails the tests.
const storage_key = "glowworm-ceiling"

// Asking for less motion opens the cave paused, so nothing happens until a test lets it.
fn blank_tab() -> BrowserTab {
  tab = open_blank_tab()
  tab.set_reduced_motion(true)
  tab.set_frame_rate(4)
  tab
}

pub fn open_paused(has_touch_screen: Bool = false) -> BrowserTab {
  tab = blank_tab()
  if has_touch_screen { tab.add_touch_screen() }
  tab.visit("/")
  tab
}

pub fn open_saved(text: Str) -> BrowserTab {
  tab = blank_tab()
  store(tab, text)
  tab.visit("/")
  tab
}

pub fn open_laptop(text: Str) -> BrowserTab {
  tab = open_saved(text)
  tab.resize(1440, 900)
  tab
}

pub fn open_phone(kept: Cave) -> BrowserTab {
  tab = blank_tab()
  tab.add_touch_screen()
  tab.resize(390, 800)
  store(tab, text_of_save(kept))
  tab.visit("/")
  tab
}

pub fn stored_text(tab: BrowserTab, suffix: Str = "") -> Text? {
  tab.stored(:local, "{storage_key}{suffix}")
}

// The tab takes this for another tab's save.
pub fn store(tab: BrowserTab, text: Text?, is_heard: Bool = true) {
  tab.store(:local, storage_key, text, is_heard: is_heard)
}

pub fn stored_save(tab: BrowserTab) -> Saved {
  json.decode<Saved>(stored_text(tab) else panic("nothing is saved"))
}

pub fn is_settled(tab: BrowserTab, perch: Spot) -> Bool {
  Cave.restore(stored_save(tab).cave else return false).colony.is_taken(perch)
}

pub fn text_of(tab: BrowserTab, selector: Str) -> Text { tab.texts(css(selector)).join(" | ") }

pub fn run_until_night(tab: BrowserTab, night: Int) {
  tab.click("16×")
  while text_of(tab, "#night") != "{night}" { wait(250ms) }
  tab.click("Pause")
}

// Converts from the picture's units to the screen's pixels.
pub fn on_screen(tab: BrowserTab, at: Point) -> Point {
  at * (tab.bounding_box(css("#cave")).width / 1600.0)
}

pub fn point_at(tab: BrowserTab, at: Point) {
  pixel = on_screen(tab, at)
  tab.point_at(css(".picture"), pixel.x, pixel.y)
}

// A pixel is counted from the window's top left.
pub fn point_at_pixel(tab: BrowserTab, x: F64, y: F64) { tab.point_at(css("main"), x, y) }

pub fn pixel_of(tab: BrowserTab, at: Point) -> Point {
  picture = tab.bounding_box(css("#cave"))
  Point { x: picture.x, y: picture.y } + on_screen(tab, at)
}

// Presses the mouse at the first pixel, moves it through the others, and lets go.
pub fn drag_through(tab: BrowserTab, pixels: [Point]) {
  for i, pixel in pixels {
    point_at_pixel(tab, pixel.x, pixel.y)
    if i == 0 { tab.pointer_down() }
  }

  tab.pointer_up()
}

pub const leftward = [Point { x: 600.0, y: 200.0 }, Point { x: 300.0, y: 200.0 }]

pub fn click_at(tab: BrowserTab, at: Point) {
  point_at(tab, at)
  tab.pointer_down()
  tab.pointer_up()
}

pub fn click_perch(tab: BrowserTab, perch: Spot) { click_at(tab, perspective.on_ceiling(perch)) }

pub fn open_map(kept: Cave) -> BrowserTab {
  tab = open_saved(text_of_save(kept))
  tab.click("Star map")
  tab
}

pub fn click_on_map(tab: BrowserTab, perches: [Spot]) {
  for perch in perches { click_at(tab, perspective.on_chart(perch)) }
}

pub fn finish_as(tab: BrowserTab, name: Str) {
  tab.type("Name", name)
  tab.click("Finish")
}

pub fn draw(tab: BrowserTab, name: Str, picks: [Spot]) {
  tab.click("Draw a figure")
  click_on_map(tab, picks)
  finish_as(tab, name)
}

pub fn tap_at(tab: BrowserTab, at: Point) {
  pixel = on_screen(tab, at)
  tab.finger_down(css(".picture"), pixel.x, pixel.y)
  tab.finger_up()
}

pub fn swipe_to_far_end(tab: BrowserTab) {
  for _ in 0..2 {
    tab.finger_down(css(".stage"), 370.0, 150.0)
    tab.finger_move(css(".stage"), 20.0, 150.0)
    tab.finger_up()
  }

  picture = tab.bounding_box(css(".picture"))
  expect (picture.x + picture.width).is_near(390.0, 1.0)
}

pub fn press_move(tab: BrowserTab, figure: Str = "The Crown") {
  for button in ["My figures", "Move {figure}"] { tab.click(button) }
}

pub fn refusal(tab: BrowserTab) -> Text { text_of(tab, ".map-bar [role=alert]") }
pub fn kept_figures(tab: BrowserTab) -> List<Figure> { stored_save(tab).atlas.figures }

// Each figure's name, lit stars, run and best run.
pub fn listed(tab: BrowserTab) -> Text { text_of(tab, "tbody tr:has(input) > :nth-child(-n+4)") }

pub fn look_at_list(tab: BrowserTab) -> Text {
  tab.click("My figures")
  rows = listed(tab)
  tab.click("Close")
  rows
}

pub fn lights_and_jar(tab: BrowserTab) -> Text { text_of(tab, "#lights, #jar b") }

// The chart's lowest corners are 737 of the picture's 800 units down.
pub fn expect_buttons_in_reach(tab: BrowserTab, width: Int, height: Int) {
  picture = tab.bounding_box(css("#cave"))
  for control in tab.bounding_boxes(css(".map-bar :is(button, input)")) {
    expect control.y >= picture.y + picture.height * 737.0 / 800.0
    expect 0.0 <= control.x and control.x + control.width <= F64(width)
  }

  expect not tab.overflows_horizontally(css("html"))
  expect tab.bounding_box(css("main")).height == F64(height)
}
