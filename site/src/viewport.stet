// Where the picture is in the window. The window's pixels become the picture's units only here, so
// every Point on the page is in those units.
import page { Rect }
import ./picture/perspective { Point }

fn box_of(selector: Str) -> Rect {
  page.rect(selector) else panic("the cave is always on the page")
}

fn in_units(picture: Rect, across: F64, down: F64) -> Point {
  Point { x: across, y: down } * (perspective.width / picture.width)
}

// The point of the picture that's at this pixel of the window.
pub fn point_at(x: F64, y: F64) -> Point {
  picture = box_of(".picture")
  in_units(picture, x - picture.x, y - picture.y)
}

pub fn point_under(event: PointerEvent) -> Point { point_at(event.client_x, event.client_y) }

// How far the pointer has gone. Any scrolling of the picture meanwhile doesn't count.
pub fn travel(from: PointerEvent, to: PointerEvent) -> Point {
  in_units(box_of(".picture"), to.client_x - from.client_x, to.client_y - from.client_y)
}

// A narrow window shows only part of the picture. This scrolls until the point is in its middle
// half.
pub fn bring_into_view(at: Point) {
  (stage, picture) = (box_of(".stage"), box_of(".picture"))
  x = at.x * picture.width / perspective.width
  scrolled = (stage.x - picture.x).clamp(x - 0.75 * stage.width, x - 0.25 * stage.width)
  Window.scroll("sights-panel", scrolled.round().to_int_clamped(), 0)
}
