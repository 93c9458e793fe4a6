// The words under the picture, about whatever is being pointed at.
import ./names
import ./picture/charted_constellations { ChartedConstellation }
import ./rules/atlas { Objection, lines_of, stars_of }
import ./rules/cave { Cave }
import ./rules/glowworm { Glowworm, meals_to_pupate }
import ./rules/rock { Formation, Shape }
import ./rules/space { Spot, cave_height }

pub data Caption { title: Text, detail: Text }

pub const invitation = Caption {
  title: "Hungry glowworms shine the brightest",
  detail: "Click the ceiling to settle a larva, or a light to meet it. Drag the pale stones to steer the water and the draft.",
}

pub fn for_perch(kept: Cave, perch: Spot) -> Caption {
  plain = for_what_is_on(kept, perch)
  figure = kept.atlas.figure_at(perch) else return plain
  part = if kept.colony.is_taken(perch) { "A star of" } else { "A gap in" }
  Caption { ..plain, detail: "{part} {figure.name}. {plain.detail}" }
}

fn for_what_is_on(kept: Cave, perch: Spot) -> Caption {
  if kept.colony.at(perch) is some(worm) { return for_glowworm(worm) }
  if kept.rock.formation_over(perch) is some(formation) { return for_formation(formation) }

  shelter = shelter_word(percent(kept.currents.air.at(perch)))
  midges = midge_word(kept.currents.midges_near(perch).to_int_clamped())
  Caption {
    title: "{shelter} perch with {midges} midges",
    detail: if kept.jar.first() is some(next) {
      "Settle a larva of the {names.of_family(next.family)} family here."
    } else {
      "Your jar is empty. A gnat will bring another larva by morning."
    },
  }
}

fn percent(share: F64) -> Int { (100.0 * share).round().to_int_clamped() }

table shelter_word(draft_percent: Int) -> Str {
  0..=60   => "A sheltered"
  61..=115 => "An open"
  else     => "A windswept"
}

table midge_word(midges_a_night: Int) -> Str {
  0..=7  => "few"
  8..=24 => "some"
  else   => "clouds of"
}

fn for_glowworm(worm: Glowworm) -> Caption {
  title = "{names.of_family(worm.lineage.family)} family, generation {worm.lineage.generation}"
  if not worm.is_larva() {
    return Caption { title, detail: "A pupa. It will soon fly as a gnat, and leave an heir here." }
  }

  appetite = if worm.is_hungry() {
    "Hungry"
  } else if worm.hunger >= 40 {
    "Peckish"
  } else {
    "Well fed"
  }

  var detail = "{appetite}, at {worm.glow() / 10}% glow. {about_threads(worm)}"
  needs = if worm.meals < meals_to_pupate { "{meals_to_pupate}" } else { "to end a night fed" }
  detail += " It has eaten {worm.meals.with_noun("midge", "midges")}, and needs {needs} to pupate."
  if worm.hungry_nights > 0 {
    detail += " It has had {worm.hungry_nights.with_noun("hungry night", "hungry nights")} here."
  }

  Caption { title, detail }
}

fn about_threads(worm: Glowworm) -> Text {
  length = "{worm.threads / 10} cm"
  if worm.is_tangled() { return "Its threads are tangled, and hauled in to {length}." }
  is_wary = worm.threads == worm.daring and worm.daring < glowworm.longest_threads
  if is_wary {
    "Since a tangle, it keeps its threads to {length}."
  } else {
    "Its threads hang {length}."
  }
}

fn for_formation(formation: Formation) -> Caption {
  if formation.is_column() {
    return Caption {
      title: "A column",
      detail: "Nothing can perch on it, but the air to its right is very still.",
    }
  }

  gap = cave_height - formation.grown
  nights = gap.ceil_div(formation.drip).with_noun("night", "nights")
  Caption {
    title: "A stalactite, {gap / 10} cm from its stalagmite",
    detail: "Nothing can perch on it. They'll join in {nights}, and shelter the ceiling to their right.",
  }
}

pub fn for_stone(kept: Cave, index: Size) -> Caption {
  shape = kept.rock.stones.get(index)?.shape else return invitation
  midges = kept.currents.midges_a_night().to_fixed(0)
  Caption {
    title: "A {shape.name}",
    detail: "{use_of(shape)} The stream now raises about {midges} midges a night.",
  }
}

table use_of(shape: Shape) -> Str {
  :slab    => "It stills a pool to its left, where midges hatch."
  :boulder => "It stills the water to its left, and eases the draft to its right."
  :cairn   => "It shelters the ceiling to its right, but quickens the draft on either side."
}

pub fn for_star_map(constellations: [ChartedConstellation], figure_names: [Text]) -> Caption {
  var detail = "Four or more lights close together make a figure. You can settle larvae here too."
  labeled = figure_names + constellations.filter(it => it.label_at is not none).map(it => it.name)
  if labeled.first() is some(name) { detail = "Look for {name}. {detail}" }

  Caption {
    title: (figure_names.size + constellations.size).with_noun("constellation", "constellations"),
    detail,
  }
}

pub fn for_drawing(kept: Cave, picks: [Spot], aim: Spot?) -> Caption {
  var title = "Drawing a figure"
  var advice =
    "Pick perches in turn, or one again to close a loop or branch. Then name it and finish."
  if aim is some(perch) {
    title = for_perch(kept, perch).title
    if kept.atlas.objection_to([perch], kept.rock) is some(objection) {
      advice = reason_for(objection)
    }
  }

  Caption { title, detail: "{progress_of(picks)} {advice}" }
}

pub fn for_moving(kept: Cave, name: Str, aim: Spot?) -> Caption {
  Caption {
    title: if aim is some(perch) { for_perch(kept, perch).title } else { "Moving {name}" },
    detail: "Choose a new perch for the first star of {name}. Its glowworms will stay behind.",
  }
}

pub fn progress_of(picks: [Spot]) -> Text {
  (stars, lines) = (stars_of(picks).size, lines_of(picks).size)
  "{stars.with_noun("star", "stars")} and {lines.with_noun("line", "lines")} so far."
}

pub fn reason_for(objection: Objection) -> Text {
  match objection {
    :too_many_figures =>
      "You can keep only {atlas.most_figures} figures. Erase one to draw another."
    :too_few_stars => "A figure needs at least {atlas.fewest_stars} stars."
    :too_many_stars => "A figure can have at most {atlas.most_stars} stars."
    :star_is_off_ceiling => "A star would be off the ceiling."
    :star_is_rock => "A star can't be on rock."
    :star_is_in(figure) => "A star of {figure} can't be in another figure."
    :name_is_blank => "A figure needs a name."
    :name_is_too_long => "A name can have at most {atlas.longest_name} characters."
    :name_is_taken => "Another of your figures has that name."
  }
}
