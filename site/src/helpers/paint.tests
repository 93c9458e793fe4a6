// Looks at what's painted, on the canvas and on a saved map.
import test_tabs { BrowserTab, TestColor, css, wait }
import ../picture/labels { Label }
import ../picture/perspective { Point, on_chart }
import ../rules/space { Spot }
import ./keeper { on_screen }
import ./png { Picture }

pub fn color_at(tab: BrowserTab, at: Point) -> TestColor {
  pixel = on_screen(tab, at)
  tab.color_at(css("#cave"), pixel.x, pixel.y)
}

// Nothing else on the ceiling or the chart is rose. A thin line may fall between two pixels.
pub fn is_rose(tab: BrowserTab, at: Point) -> Bool {
  for y in [-0.7, 0.0, 0.7] {
    color = color_at(tab, at + Point { x: 0.0, y })
    if color.r > 110 and color.r > color.b > color.g { return true }
  }

  false
}

pub fn is_ringed(tab: BrowserTab, at: Point, size: F64 = 1.0) -> Bool {
  is_rose(tab, at + Point { x: 0.0, y: 6.5 * size }) and not is_rose(tab, at)
}

pub fn shows_pick(tab: BrowserTab, pick: Spot) -> Bool {
  is_rose(tab, on_chart(pick) + Point { x: 0.0, y: 9.0 })
}

// The browser encodes a picture in real time, which the page's clock can outrun. So only the test's
// time limit bounds this wait.
pub fn wait_for_downloads(tab: BrowserTab, count: Size) {
  while tab.downloads().size < count { wait(250ms) }
  expect tab.downloads().size == count
}

pub fn saved_map(tab: BrowserTab) -> List<u8> {
  earlier = tab.downloads().size
  tab.press_in("Save this map", "enter")
  wait_for_downloads(tab, earlier + 1)
  tab.downloads()[earlier].body
}

// Counts the pixels in a name's place that have the green of its ink, and of its dark edge.
pub fn ink_and_edge(map: Picture, label: Label) -> (Int, Int) {
  corner = (label.middle - Point { x: label.half_width, y: 12.0 }) * 1.5
  [left, top, width] = [corner.x, corner.y, 3.0 * label.half_width].map(it => it.to_int_clamped())
    else panic("there are three")
  greens = List.filled_by(width * 36, i => map.green_at(left + i % width, top + i / width))
  (greens.count(green => green == 205), greens.count(green => green == 17))
}
