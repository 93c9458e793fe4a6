// The keeper's record of each night, and of things seen for the first time.
import json { Json }
import ./cave { Cave }
import ./events { Happening }
import ./weather { Weather }

const nights_kept = 200

// Its hint shows until it has been seen, and its note afterward.
pub table Sighting | title: Str              | hint: Str {
  tangle           | "A tangle"              | "Watch long threads in a draft."
  crawl            | "A wanderer"            | "Watch a larva that stays hungry."
  pupa             | "A pupa"                | "Feed one larva nine midges."
  gnat             | "A gnat"                | "Wait for a pupa to open."
  column           | "A column"              | "Wait for a stalactite to reach its stalagmite."
  contentment      | "A dim contentment"     | "End a night with fifty lights or more, under 45% glow."
  rich_water       | "Rich water"            | "Arrange the stones to raise 300 midges a night."
  galaxy           | "A galaxy"              | "Keep 200 lights at once."
  dynasty          | "A dynasty"             | "Raise a tenth generation."
  colonnade        | "A colonnade"           | "See every column join."
  fixed_stars      | "A fixed constellation" | "Keep your own figure of five stars or more whole for 30 dawns."
}

pub table note_on(sighting: Sighting) -> Str {
  :tangle      => "Amber threads are knotted, and catch nothing. Their larva will fish shorter now."
  :crawl       => "After three hungry nights, a larva has crawled to a better perch."
  :pupa        => "A larva has eaten its fill, and hauled in its threads to change."
  :gnat        => "Each gnat leaves an heir on its perch, and one for your jar if there's room."
  :column      => "Stone has met stone. The ceiling to its right is now the best of shelter."
  :contentment => "Your colony is well fed, and has hardly any need to shine."
  :rich_water  => "One pool runs into the next, and the air is thick with wings."
  :galaxy      => "Two hundred lights, and no sky at all."
  :dynasty     => "Ten generations have fished the same dark."
  :colonnade   => "The last drip has fallen. Only your stones can change the draft now."
  :fixed_stars => "Thirty dawns in a row have found every star of your figure alight."
}

fn is_seen(sighting: Sighting, kept: Cave, happenings: [Happening]) -> Bool {
  lights = kept.colony.worms.size
  is_dawn = happenings.has(:dawned)
  match sighting {
    :tangle => happenings.any(it => it is :tangled(_))
    :crawl => happenings.any(it => it is :crawled(_, _))
    :pupa => happenings.any(it => it is :pupated(_))
    :gnat => happenings.any(it => it is :flew(_))
    :column => is_dawn and kept.rock.formations.any(formation => formation.is_column())
    :contentment => is_dawn and lights >= 50 and kept.colony.glow_percent() < 45
    :rich_water => kept.currents.midges_a_night().round() >= 300.0
    :galaxy => lights >= 200
    :dynasty => kept.colony.latest_generation() >= 10
    :colonnade => is_dawn and kept.rock.formations.all(formation => formation.is_column())
    :fixed_stars => is_dawn and kept.atlas.figures.any(it => it.run >= 30 and it.stars().size >= 5)
  }
}

pub data Tally {
  caught: Size = 0,
  tangles: Size = 0,
  moves: Size = 0,
  gnats: Size = 0,
  faded: Size = 0,
}

fn Tally.counts(self) -> List<Int> { [@caught, @tangles, @moves, @gnats, @faded] }

fn Tally.add(edit self, happening: Happening) {
  match happening {
    :caught(_) => @caught += 1
    :tangled(_) => @tangles += 1
    :crawled(_, _) => @moves += 1
    :flew(_) => @gnats += 1
    :faded(_) => @faded += 1
    :settled(_) | :tended(_) | :pupated(_) | :spread(_, _) | :joined(_) | :dawned => {}
  }
}

// `lights` and `glow` are as they stood when the night ended.
pub data Night { number: Int, weather: Weather, lights: Size, glow: Int, tally: Tally }
pub data FirstSeen { sighting: Sighting, night: Int }
pub data Journal { nights: List<Night> = [], tonight: Tally = Tally {}, seen: List<FirstSeen> = [] }

pub Journal is Json

// Every number in it.
pub fn Journal.counts(self) -> List<Int> {
  @nights.flat_map(night => night.tally.counts() + [night.number, night.lights, night.glow])
    + @tonight.counts()
    + @seen.map(first => first.night)
}

pub fn Journal.night_of(self, sighting: Sighting) -> Int? {
  @seen.first_where(first => first.sighting == sighting)?.night
}

// Notes down the tick that the cave has just run, and returns what it showed for the first time.
pub fn Journal.record(edit self, kept: Cave, happenings: [Happening]) -> List<Sighting> {
  // What happens at dawn belongs to the night that's ending.
  night = if happenings.has(:dawned) { kept.night() - 1 } else { kept.night() }
  for happening in happenings { @tonight.add(happening) }
  if happenings.has(:dawned) { @close_night(night, kept) }

  new = Sighting.all.filter(it => @night_of(it) is none and is_seen(it, kept, happenings))
  for sighting in new { @seen.push(FirstSeen { sighting, night }) }
  new
}

fn Journal.close_night(edit self, number: Int, kept: Cave) {
  @nights.push(Night {
    number,
    weather: kept.forecast(number),
    lights: kept.colony.worms.size,
    glow: kept.colony.glow_percent(),
    tally: replace(edit @tonight, Tally {}),
  })

  if @nights.size > nights_kept { _ = @nights.remove(0) }
}
