import test_tabs { BrowserTab, css }
import ./keeper { click_perch, open_paused, point_at, text_of }

with test_tabs

const corner = Spot { lane: 47, row: 0 }

test "a click settles one larva from the jar, and a second click there settles none" {
  tab = open_paused()
  click_perch(tab, corner)
  expect (text_of(tab, "#lights"), text_of(tab, "#jar b")) == ("65", "11")
  expect text_of(tab, "#caption h2") == "Merak family, generation 1"
  click_perch(tab, corner)
  expect (text_of(tab, "#lights"), text_of(tab, "#jar b")) == ("65", "11")
  expect tab.count(css(".jar circle")) == 11
}

test "a click on the back wall settles nothing" {
  tab = open_paused()
  point_at(tab, Point { x: 1000.0, y: 450.0 })
  tab.pointer_down()
  tab.pointer_up()
  expect text_of(tab, "#jar b") == "12"
  expect text_of(tab, "#caption h2") == captions.invitation.title
}

test "the keys settle larvae until the jar is empty, and stop at the ceiling's edge" {
  set_time_limit(120s)
  tab = open_paused()
  tab.focus(css("#cave"))
  for _ in 0..7 { tab.press("up") }
  for _ in 0..16 {
    tab.press("enter")
    tab.press("right")
  }

  expect (text_of(tab, "#lights"), text_of(tab, "#jar b")) == ("76", "0")
  expect text_of(tab, "#caption p").starts_with("Your jar is empty.")
}

// In a window like this, the picture is about twice as wide as what shows of it.
fn open_narrow() -> BrowserTab {
  tab = open_paused()
  tab.resize(700, 1000)
  tab
}

fn is_in_view(tab: BrowserTab, at: Point) -> Bool {
  picture = tab.bounding_box(css("#cave"))
  0.0 < picture.x + at.x * picture.width / 1600.0 < 700.0
}

test "in a narrow window, the view follows the keys to a perch on the right" {
  set_time_limit(120s)
  tab = open_narrow()
  tab.focus(css("#cave"))
  for _ in 0..7 { tab.press("right") }
  expect is_in_view(tab, perspective.on_ceiling(Spot { lane: 30, row: 4 }))
}
