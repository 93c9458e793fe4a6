// How the keeper has chosen to look at the cave.
import ./hand

pub var wants_currents = false

// They show by themselves for a stone that's in hand, since steering them is what it's for.
pub live shows_currents = @wants_currents or hand.aim is :stone(_)

pub fn toggle_currents() { @wants_currents = not @wants_currents }
