// What the page tests share.
import json
import test_tabs { BrowserTab, css, open_blank_tab, wait }
import ./helpers/caves { crown, keep }
import ./picture/perspective { Point }
import ./rules/cave { Cave }
import ./rules/founding
import ./rules/saves { Saved }
import ./rules/space { Spot }

// Asking for less motion opens the cave paused, so nothing happens until a test lets it.
fn blank_tab() -> BrowserTab {
  tab = open_blank_tab()
  tab.set_reduced_motion(true)
  tab.set_frame_rate(4)
  tab
}

pub fn open_paused(has_touch_screen: Bool = false) -> BrowserTab {
  tab = blank_tab()
  if has_touch_screen { tab.add_touch_screen() }
  tab.visit("/")
  tab
}

pub fn open_saved(text: Str) -> BrowserTab {
  tab = blank_tab()
  tab.store(:local, "glowworm-ceiling", text)
  tab.visit("/")
  tab
}

pub fn open_laptop(text: Str) -> BrowserTab {
  tab = open_saved(text)
  tab.resize(1440, 900)
  tab
}

pub fn open_phone(kept: Cave) -> BrowserTab {
  tab = blank_tab()
  tab.add_touch_screen()
  tab.resize(390, 800)
  tab.store(:local, "glowworm-ceiling", text_of_save(kept))
  tab.visit("/")
  tab
}

pub fn text_of_save(kept: Cave) -> Text {
  json.encode(Saved { cave: kept.snapshot(), atlas: kept.atlas })
}

// The cave of seed 1, left alone until partway through night 79, with The Crown then drawn.
pub fn old_save() -> Text {
  var kept = founding.found(1)
  book = keep(edit kept, 78, ticks: 100)
  kept.add_figure("The Crown", crown())
  json.encode(Saved { cave: kept.snapshot(), journal: book, atlas: kept.atlas })
}

pub fn stored_save(tab: BrowserTab) -> Saved {
  json.decode<Saved>(tab.stored(:local, "glowworm-ceiling") else panic("nothing is saved"))
}

pub fn text_of(tab: BrowserTab, selector: Str) -> Text { tab.texts(css(selector)).join(" | ") }

pub fn run_until_night(tab: BrowserTab, night: Int) {
  tab.click("16×")
  while text_of(tab, "#night") != "{night}" { wait(250ms) }
  tab.click("Pause")
}

// Converts from the picture's units to the screen's pixels.
fn on_screen(tab: BrowserTab, at: Point) -> Point {
  at * (tab.bounding_box(css("#cave")).width / 1600.0)
}

pub fn point_at(tab: BrowserTab, at: Point) {
  pixel = on_screen(tab, at)
  tab.point_at(css(".picture"), pixel.x, pixel.y)
}

// A pixel is counted from the window's top left.
pub fn point_at_pixel(tab: BrowserTab, x: F64, y: F64) { tab.point_at(css("main"), x, y) }

pub fn pixel_of(tab: BrowserTab, at: Point) -> Point {
  picture = tab.bounding_box(css("#cave"))
  Point { x: picture.x, y: picture.y } + on_screen(tab, at)
}

// Presses the mouse at the first pixel, moves it through the others, and lets go.
pub fn drag_through(tab: BrowserTab, pixels: [Point]) {
  for i, pixel in pixels {
    point_at_pixel(tab, pixel.x, pixel.y)
    if i == 0 { tab.pointer_down() }
  }

  tab.pointer_up()
}

pub const leftward = [Point { x: 600.0, y: 200.0 }, Point { x: 300.0, y: 200.0 }]

pub fn click_perch(tab: BrowserTab, perch: Spot) {
  point_at(tab, perspective.on_ceiling(perch))
  tab.pointer_down()
  tab.pointer_up()
}

pub fn open_map(kept: Cave) -> BrowserTab {
  tab = open_saved(text_of_save(kept))
  tab.click("Star map")
  tab
}

pub fn click_on_map(tab: BrowserTab, perches: [Spot]) {
  for perch in perches {
    point_at(tab, perspective.on_chart(perch))
    tab.pointer_down()
    tab.pointer_up()
  }
}

pub fn finish_as(tab: BrowserTab, name: Str) {
  tab.type("Name", name)
  tab.click("Finish")
}

pub fn draw(tab: BrowserTab, name: Str, picks: [Spot]) {
  tab.click("Draw a figure")
  click_on_map(tab, picks)
  finish_as(tab, name)
}

pub fn tap_at(tab: BrowserTab, at: Point) {
  pixel = on_screen(tab, at)
  tab.finger_down(css(".picture"), pixel.x, pixel.y)
  tab.finger_up()
}

pub fn swipe_to_far_end(tab: BrowserTab) {
  for _ in 0..2 {
    tab.finger_down(css(".stage"), 370.0, 150.0)
    tab.finger_move(css(".stage"), 20.0, 150.0)
    tab.finger_up()
  }

  picture = tab.bounding_box(css(".picture"))
  expect (picture.x + picture.width).is_near(390.0, 1.0)
}

pub fn color_at(tab: BrowserTab, at: Point) -> test_tabs.TestColor {
  pixel = on_screen(tab, at)
  tab.color_at(css("#cave"), pixel.x, pixel.y)
}
