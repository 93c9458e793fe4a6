// How the keeper has chosen to look at the cave.
import ./errand
import ./game
import ./hand
import ./picture/guides { Prospect }
import ./picture/charted_constellations { ChartedConstellation }
import ./picture/charted_figures { ChartedFigure }
import ./picture/perspective { Point }
import ./rules/space { Spot }

const turning_ms = 1400.0

pub table Sight | label: Str {
  cave          | "Cave"
  star_map      | "Star map"
}

pub type Reading = journal | guide | figures

pub var reading: Reading? = none
pub var sight = Sight.cave
pub var wants_currents = false

// How far the view has turned, from 0 for the cave to 1 for the star map.
pub var upturn = 0.0

// They show by themselves for a stone that's in hand, since steering them is what it's for.
pub live shows_currents = @sight == :cave and (@wants_currents or hand.aim is :stone(_))

pub live prospects: List<Prospect> = if @sight == :star_map and @wants_currents {
  guides.survey(game.currents)
} else {
  []
}

pub live figures: List<ChartedFigure> = if @sight == :star_map {
  charted_figures.lay_out(game.figures, game.lit_perches)
} else {
  []
}

pub live constellations: List<ChartedConstellation> = if @sight == :star_map {
  charted_constellations.lay_out(game.lit_perches, @figures)
} else {
  []
}

// Where a perch is in the picture, once the view has finished turning.
pub fn drawn_at(spot: Spot) -> Point {
  match @sight {
    :cave => perspective.on_ceiling(spot)
    :star_map => perspective.on_chart(spot)
  }
}

pub fn read(chosen: Reading?) {
  @reading = chosen
  hand.empty()
}

pub fn toggle_currents() { @wants_currents = not @wants_currents }

pub fn look_at(chosen: Sight) {
  @sight = chosen
  if chosen != :star_map { errand.drop() }
  hand.empty()
}

task turn {
  restart on @sight

  goal = if @sight == :star_map { 1.0 } else { 0.0 }
  if Window.matches_media("(prefers-reduced-motion: reduce)") { @upturn = goal }
  var last_frame = await Window.next_frame()
  while @upturn != goal {
    now = await Window.next_frame()
    step = (now - last_frame) / turning_ms
    @upturn = goal.clamp(@upturn - step, @upturn + step)
    last_frame = now
  }
}
