// The end of a night, in the order that it runs: the rock grows, each glowworm meets its dawn (in
// dawn.stet), runs are counted, figures are tended, and an empty jar gets a stray.
part of cave

const first_stray_family = 100

fn Cave.end_night(edit self, edit rng: Rng) -> List<Happening> {
  claim dawn.has_passed(old @colony, @colony)
  claim @ticks == old @ticks and identical(@midges, old @midges)
  claim @rock.stones == old @rock.stones and grew_for_a_night(old @rock, @rock)
  claim only_tending_took(old self, self, tendings(result))
  claim tendings(result) == 0 or any figure in old @atlas.figures { figure.is_tended }
  claim counted_runs(old @atlas, self, result)
  claim result.has(:dawned) and every happening in result { not happening.is_of_fishing() }

  var happenings = @grow_and_breed(edit rng)
  @atlas.count_runs(@colony)
  spec counted = @colony
  filled = @tend_figures()
  happenings.append(filled.map(star => Happening.tended(star)))
  proof settling_keeps_the_dawn(old @colony, counted, @colony)
  prove tendings(happenings) == filled.size
  prove every star: Spot { happenings.has(:tended(star)) == filled.has(star) }
  prove every star: Spot {
    counted.is_taken(star) == (@colony.is_taken(star) and not filled.has(star))
  }

  // A stray gnat from outside founds a new family, so a keeper can always begin again.
  if @jar.is_empty() {
    @jar.push(Lineage { family: first_stray_family + @ticks / ticks_per_night })
  }

  happenings.push(:dawned)
  happenings
}

// The part of a dawn that knows nothing of figures.
fn Cave.grow_and_breed(edit self, edit rng: Rng) -> List<Happening> {
  claim dawn.has_passed(old @colony, @colony) and @colony.next_id >= old @colony.next_id
  claim @ticks == old @ticks and identical(@midges, old @midges) and identical(@atlas, old @atlas)
  claim @rock.stones == old @rock.stones and grew_for_a_night(old @rock, @rock)
  claim dawn.still_holds(old @jar, @jar)
  claim every happening in result { happening is :joined(_) or happening.is_of_life_cycle() }

  var happenings = @rock.grow().map(spot => Happening.joined(spot))
  @currents = Currents(@rock)
  happenings.append(dawn.end_night(edit @colony, edit @jar, @rock, @currents, edit rng))
  @colony.trim_threads(@rock.blocks())
  happenings
}

// Settles the gaps of tended figures just as the keeper would, and returns those that it filled.
fn Cave.tend_figures(edit self) -> List<Spot> {
  claim every star in result { @atlas.tends(star) and not (old @colony).is_taken(star) }
  claim @jar.is_empty() or every star: Spot {
    if @atlas.tends(star) { @colony.is_taken(star) }
  }

  // Each takes the jar's next larva, and nothing else in the cave changes.
  claim result.size <= old @jar.size and @jar == (old @jar)[result.size..]
  claim settled_in_turn(old @colony, @colony, old @jar, result)
  claim identical(self, Cave { ..old self, colony: @colony, jar: @jar })
  claim (any figure in @atlas.figures { figure.is_tended }) or identical(self, old self)

  var filled = List<Spot>()
  stars = @atlas.tended_stars()
  for done, star in stars {
    invariant @jar.is_empty() or every served in stars[..done] { @colony.is_taken(served) }

    // This is refused if the star is lit, or the jar is empty.
    @settle(star) catch _ { continue }
    filled.push(star)
  }

  filled
}
