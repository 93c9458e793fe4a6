// The title, and the numbers that sum up the cave.
import ./game
import ./rules/weather { ticks_per_night }

pub view Masthead() {
  live night = game.cave.night()
  live tonight = game.cave.forecast(@night)
  live glow = game.cave.colony.glow_percent()

  <header>
    <h1>"The Glowworm Ceiling"</h1>
    <dl>
      <div>
        <dt>"Night"</dt>
        <dd id="night">
          "{@night}"<Gauge percent={game.cave.ticks % ticks_per_night * 100 / ticks_per_night}/>
        </dd>
      </div>
      <div class="weather">
        <dt>"Tonight"</dt>
        <dd id="tonight" class.rough={@tonight.draft > 1.0}>{@tonight.label}</dd>
      </div>
      <div class="weather">
        <dt>"Tomorrow"</dt>
        <dd id="tomorrow">{game.cave.forecast(@night + 1).label}</dd>
      </div>
      <div><dt>"Lights"</dt><dd id="lights">"{game.cave.colony.worms.size}"</dd></div>
      <div class="glow">
        <dt>"Glow"</dt>
        <dd id="glow">"{@glow}% "<small>{mood(@glow)}</small></dd>
      </div>
      <div>
        <dt>"Generation"</dt><dd id="generation">"{game.cave.colony.latest_generation()}"</dd>
      </div>
    </dl>
  </header>
}

table mood(glow_percent: Int) -> Str {
  0       => "dark"
  1..=44  => "well fed"
  45..=72 => "peckish"
  else    => "hungry"
}

view Gauge(percent: Int) {
  <span class="gauge"><span style.width="{percent}%"></span></span>
}
