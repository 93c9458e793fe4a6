// What the keeper can do to a cave.
part of cave

pub type Refusal = jar_is_empty | perch_is_taken | perch_is_rock

pub fn Cave.refusal_to_settle(self, perch: Spot) -> Refusal? {
  if @rock.covers(perch) { return :perch_is_rock }
  if @colony.is_taken(perch) { return :perch_is_taken }
  if @jar.is_empty() { :jar_is_empty } else { none }
}

// Moves the next larva from the jar to the ceiling.
pub fn Cave.settle(edit self, perch: Spot) {
  claim fails == old (@rock.covers(perch) or @colony.is_taken(perch) or @jar.is_empty())
  claim if fails { identical(self, old self) } else { @colony.is_taken(perch) }

  // The newcomer is the first in the jar, and nothing else in the cave changes.
  claim if succeeds {
    newcomer = Glowworm(old @colony.next_id, old @jar[0], perch, hatchling_hunger)
    @colony.worms == old @colony.worms + [newcomer] and @jar == (old @jar)[1..]
  }

  claim identical(self, Cave { ..old self, colony: @colony, jar: @jar })

  if @refusal_to_settle(perch) is some(refusal) { fail refusal }
  _ = @colony.settle(@jar.remove(0), perch)
}

// A stone breaks off any threads that are in its way. Returns false if there's no room for it.
pub fn Cave.move_stone(edit self, index: Size, x: Along, row: Row) -> Bool {
  require index < @rock.stones.size
  spec wanted = Stone { ..old @rock.stones[index], x, row }
  claim result == (old @rock).has_room_for(index, wanted)
  claim if result {
    @rock.stones == (old @rock.stones).with_item_at(index, wanted)
  }

  claim result or identical(self, old self)
  claim only_trimmed(old @colony, @colony, @rock.blocks())
  claim identical(self, Cave { ..old self, rock: @rock, currents: @currents, colony: @colony })

  if not @rock.move_stone(index, x, row) { return false }
  @currents = Currents(@rock)
  @colony.trim_threads(@rock.blocks())
  true
}

pub fn Cave.add_figure(edit self, name: Str, picks: List<Spot>) {
  claim identical(self, Cave { ..old self, atlas: @atlas })

  @atlas.add(name, picks, @rock)
}

pub fn Cave.rename_figure(edit self, index: Size, name: Str) {
  claim identical(self, Cave { ..old self, atlas: @atlas })

  @atlas.rename(index, name)
}

pub fn Cave.move_figure(edit self, index: Size, perch: Spot) -> Bool {
  claim identical(self, Cave { ..old self, atlas: @atlas })
  claim (succeeds and result) or identical(self, old self)

  @atlas.move(index, perch, @rock)
}

pub fn Cave.erase_figure(edit self, index: Size) {
  claim identical(self, Cave { ..old self, atlas: @atlas })

  @atlas.erase(index)
}

pub fn Cave.set_tended(edit self, index: Size, is_tended: Bool) {
  claim identical(self, Cave { ..old self, atlas: @atlas })

  @atlas.set_tended(index, is_tended)
}
