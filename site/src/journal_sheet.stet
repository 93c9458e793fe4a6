// The keeper's journal, in a drawer beside the cave.
import fields
import icons { Icon }
import extra/data_table
import widgets/dialog
import ./errand
import ./game
import ./rules/journal { Night, Sighting }

const nights_in_table = 10

pub view JournalSheet(on.close) {
  <dialog.Sheet side={:right} class="drawer" aria-label="Field journal" on.close={on.close()}>
    <header>
      <h2>"Field journal"</h2>
      <button class="ghost icon" aria-label="Close" on.click={on.close()}>
        <Icon name={icons.x}/>
      </button>
    </header>
    if game.journal.nights.size >= 2 {
      <div class="trends">
        <Trend name="Lights" values={game.journal.nights.map(night => Int(night.lights))}/>
        <Trend name="Glow" unit="%" values={game.journal.nights.map(night => night.glow)}/>
      </div>
    }
    <Sightings/>
    <RecentNights/>
    <button class="ghost danger" on.click={if await begin_again() { await on.close() }}>
      "Begin a new cave"
    </button>
  </dialog.Sheet>
}

fn begin_again() -> Bool {
  is_sure = await dialog.confirm(
    "Leave this cave for good?",
    detail: "Its glowworms, its star map, your figures and this journal will be lost.",
    accept: "Leave it",
    decline: "Stay",
    is_destructive: true,
  )

  if is_sure {
    errand.drop()
    game.begin_again()
  }

  is_sure
}

// A line through one value for each night, from zero at the bottom to the highest at the top.
view Trend(name: Str, values: List<Int>, unit: Str = "") {
  live peak = values.max() else 0
  live points = List
    .filled_by(values.size, i => {
      "{400 * i / max(values.size - 1, 1)},{100 - 100 * values[i] / max(@peak, 1)}"
    })
    .join(" ")

  <figure>
    <figcaption>
      "{name} over {values.size} nights " <small>"at most {@peak}{unit}"</small>
    </figcaption>
    <svg viewBox="0 0 400 100" role="img" aria-label="{name}, night by night">
      <polygon points="0,100 {@points} 400,100"/>
      <polyline points={@points}/>
    </svg>
  </figure>
}

view Sightings() {
  <h3>"Sightings " <small>"{game.journal.seen.size} of {Sighting.all.size}"</small></h3>
  <ul class="sightings">
    for sighting in Sighting.all {
      if game.journal.night_of(sighting) is some(night) {
        <li class="seen">
          <h4>"{sighting.title} " <small>"night {night}"</small></h4>
          <p>{journal.note_on(sighting)}</p>
        </li>
      } else {
        <li><h4>{sighting.title}</h4><p>{sighting.hint}</p></li>
      }
    }
  </ul>
}

data NightRow {
  night: Int,
  weather: Text,
  caught: Int,
  tangles: Int,
  moves: Int,
  gnats: Int,
  faded: Int,
}

NightRow is fields.Fields

fn row_for(night: Night) -> NightRow {
  tally = night.tally
  NightRow {
    night: night.number,
    weather: night.weather.label,
    caught: tally.caught,
    tangles: tally.tangles,
    moves: tally.moves,
    gnats: tally.gnats,
    faded: tally.faded,
  }
}

view RecentNights() {
  live columns = [
    data_table.column("night", "Night"),
    data_table.column("weather", "Weather"),
    data_table.column("caught", "Caught", numeric: true),
    data_table.column("tangles", "Tangles", numeric: true),
    data_table.column("moves", "Moves", numeric: true),
    data_table.column("gnats", "Gnats", numeric: true),
    data_table.column("faded", "Faded", numeric: true),
  ]
  live rows = game.journal.nights[max(game.journal.nights.size - nights_in_table, 0)..].reversed()
    .map(row_for)
  live table = data_table.table(@rows, row => "{row.night}", @columns)

  <h3>"Recent nights"</h3>
  <data_table.Table table={@table} label="Recent nights" empty="The first night isn't over yet."/>
}
