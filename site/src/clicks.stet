// What counts as a click on the ceiling. A mouse or a pen clicks, and a finger taps.
import browser
import ./errand
import ./hand
import ./pointing
import ./rules/space { Spot }
import ./viewport

// A mouse or a pen that goes more pixels than this from where it was pressed isn't clicking.
const longest_slip = 8.0

data Press { down: browser.PointerEvent, has_strayed: Bool = false }

// The latest press of a mouse or a pen. A browser gives no click for a finger's swipe.
var press: Press? = none

pub fn hover(event: PointerEvent) { hand.aim_at(pointing.perch_at(viewport.point_under(event))) }

pub fn click(event: PointerEvent) {
  pressed = @press.take()
  if pressed?.has_strayed == true { return hover(event) }

  // A click that begins on rock counts there, even if it slips off.
  perch = perch_on_rock_under(pressed) else pointing.perch_at(viewport.point_under(event))
  hand.aim_at(perch)

  // Otherwise a double click that puts a figure down would go on to settle a larva there.
  if event.click_count <= 1 { errand.use_perch(perch else return) }
}

// A finger can't hover, so it takes one tap to read about a perch, and another to use it.
pub fn tap(event: PointerEvent) {
  perch = pointing.perch_at(viewport.point_under(event))
  is_second = perch == hand.perch
  hand.aim_at(perch)
  if is_second or errand.current.takes_first_tap() { errand.use_perch(perch else return) }
}

fn perch_on_rock_under(pressed: Press?) -> Spot? {
  down = (try pressed).down
  pointing.perch_on_rock(viewport.point_at(down.client_x, down.client_y))
}

// This listens to the whole window, since a drag may leave the ceiling and come back.
pub fn follow_presses() {
  window.on_pointerdown(event => begin_press(event), capture: true)
  window.on_pointermove(event => follow_press(event), capture: true)
  window.on_pointerup(event => follow_press(event), capture: true)
}

fn begin_press(event: browser.PointerEvent) {
  if event.pointer_type != "touch" { @press = Press { down: event } }
}

fn follow_press(event: browser.PointerEvent) {
  if edit @press is some(held) and held.down.pointer_id == event.pointer_id {
    // A slow page gets several moves as one event. Not every browser can say what they were.
    moves = event.get_coalesced_events() catch _ { [] }
    for move in moves + [event] {
      slip = (move.client_x - held.down.client_x).hypot(move.client_y - held.down.client_y)
      if slip > longest_slip { held.has_strayed = true }
    }
  }
}
