// The figures that the keeper has drawn on the star map. Only these methods can change one.
import json { Json }
import unicode
import ./colony { Colony }
import ./rock { Rock }
import ./space { Spot }

pub const fewest_stars = 3
pub const most_stars = 12
pub const most_figures = 8
pub const longest_name = 24

pub type Objection =
  | too_many_figures
  | too_few_stars
  | too_many_stars
  | star_is_off_ceiling
  | star_is_rock
  | star_is_in(figure: Text)
  | name_is_blank
  | name_is_too_long
  | name_is_taken

// The perches that were picked, each once, in the order that they were first picked.
pub fn stars_of(picks: [Spot]) -> List<Spot> {
  claim every perch: Spot { result.has(perch) == picks.has(perch) }
  claim every later in 0..result.size {
    every earlier in 0..later { result[earlier] != result[later] }
  }

  claim result == first_picked(picks)

  var stars = List<Spot>()
  for pick in picks {
    if not stars.has(pick) { stars.push(pick) }
  }

  stars
}

// Each pick is joined to the one before, unless those two are joined already.
pub fn lines_of(picks: [Spot]) -> List<(Spot, Spot)> {
  claim result == first_joined(picks)

  var lines = List<(Spot, Spot)>()
  for i in 1..picks.size {
    invariant lines == first_joined(picks[..min(i, picks.size)])

    (from, to) = (picks[i - 1], picks[i])
    if from != to and not lines.has((from, to)) and not lines.has((to, from)) {
      lines.push((from, to))
    }
  }

  lines
}

// These two say what the loops above do, a pick at a time, so that a proof can follow them.
spec fn first_picked(picks: [Spot]) -> [Spot] {
  last = picks.last() else return []
  stars = first_picked(picks[..picks.size - 1])
  if stars.has(last) { stars } else { stars + [last] }
}

spec fn first_joined(picks: [Spot]) -> [(Spot, Spot)] {
  if picks.size < 2 { return [] }
  lines = first_joined(picks[..picks.size - 1])
  (from, to) = (picks[picks.size - 2], picks[picks.size - 1])
  if from == to or lines.has((from, to)) or lines.has((to, from)) {
    lines
  } else {
    lines + [(from, to)]
  }
}

proof fn shifting_keeps_stars(was: [Spot], now: [Spot], step: (Int, Int)) {
  require are_shifted(was, now, step)
  claim are_shifted(first_picked(was), first_picked(now), step)

  if was.size > 0 {
    shifting_keeps_stars(was[..was.size - 1], now[..now.size - 1], step)
  }
}

proof fn shifting_keeps_lines(was: [Spot], now: [Spot], step: (Int, Int)) {
  require are_shifted(was, now, step)
  claim are_shifted_lines(first_joined(was), first_joined(now), step)

  if was.size > 1 {
    shifting_keeps_lines(was[..was.size - 1], now[..now.size - 1], step)
  }
}

pub type Name = Text
  where unicode.trim(it) == it and 1 <= unicode.grapheme_count(it) <= longest_name

// Its stars and its lines both follow from its picks, so they can't disagree.
pub data Figure {
  name: Name,
  picks: List<Spot>,
  // The dawns in a row that have found it with no gap, and the most that there have ever been.
  run: Size = 0,
  best_run: Size = 0,
  is_tended: Bool = false,
}

pub Figure is Json

pub fn Figure.stars(self) -> List<Spot> { stars_of(@picks) }

// Its stars that have no larva or pupa on them.
pub fn Figure.gaps(self, colony: Colony) -> List<Spot> {
  @stars().filter(star => not colony.is_taken(star))
}

// The lanes and rows that every star shifts by, if its first star goes to this perch.
pub fn Figure.step_to(self, perch: Spot) -> (Int, Int) {
  (perch.lane - @picks[0].lane, perch.row - @picks[0].row)
}

// The keys also match if an accent was typed in another way.
fn Figure.is_called(self, name: Str) -> Bool {
  unicode.equals_no_case(@name, name) or unicode.name_key(@name) == unicode.name_key(name)
}

// The oldest figure is first. A saved atlas that breaks a claim can't be read.
pub type Atlas { pub readonly figures: List<Figure> }
  claim @figures.size <= 8
  claim every figure in @figures {
    3 <= figure.stars().size <= 12 and figure.run <= figure.best_run
  }
  // No star is in two figures.
  // allow(slow-guard): the claims above allow only eight figures of twelve stars.
  claim every later in 0..@figures.size {
    every earlier in 0..later {
      every star in @figures[later].stars() { not @figures[earlier].picks.has(star) }
    }
  }
  // No two have the same name, ignoring case.
  // allow(slow-guard): there are at most eight figures.
  claim every later in 0..@figures.size {
    every earlier in 0..later {
      not unicode.equals_no_case(@figures[earlier].name, @figures[later].name)
    }
  }

pub Atlas is Json

pub fn Atlas.new() -> Atlas { Atlas { figures: [] } }

// The whole numbers in it that its rules put no limit on.
pub fn Atlas.counts(self) -> List<Int> {
  @figures.map(figure => Int(figure.run)) + @figures.map(figure => Int(figure.best_run))
}

pub fn Atlas.is_full(self) -> Bool { @figures.size >= most_figures }

pub fn Atlas.is_off(self, rock: Rock) -> Bool {
  @figures.all(figure => figure.picks.all(star => not rock.covers(star)))
}

pub fn Atlas.figure_at(self, perch: Spot) -> Figure? {
  @figures.first_where(figure => figure.picks.has(perch))
}

// Why no new figure could begin with these picks.
pub fn Atlas.objection_to(self, picks: [Spot], rock: Rock) -> Objection? {
  claim (result is none) == (@has_room_for(picks, rock) and stars_of(picks).size <= 12)

  for pick in picks {
    if rock.covers(pick) { return :star_is_rock }
    if @figure_at(pick) is some(figure) { return :star_is_in(figure.name) }
  }

  if stars_of(picks).size > most_stars { :too_many_stars } else { none }
}

pub spec fn Atlas.has_room_for(self, picks: [Spot], rock: Rock) -> Bool {
  every pick in picks {
    not rock.covers(pick) and every figure in @figures { not figure.picks.has(pick) }
  }
}

// Whether the figure at this index, or a new one at the end, may take the name that was typed.
pub spec fn Atlas.allows_name(self, index: Int, typed: Str) -> Bool {
  1 <= unicode.grapheme_count(unicode.trim(typed)) <= 24
    and every i, other in @figures { i == index or not other.is_called(unicode.trim(typed)) }
}

fn Atlas.name_for(self, index: Size, typed: Str) -> Name {
  claim succeeds == @allows_name(index, typed)
  claim if succeeds { result == unicode.trim(typed) }

  trimmed = unicode.trim(typed)
  name = Name.of(trimmed) else {
    fail if trimmed.is_empty() { Objection.name_is_blank } else { Objection.name_is_too_long }
  }

  for i, other in @figures {
    if i != index and other.is_called(name) { fail Objection.name_is_taken }
  }

  name
}

pub fn Atlas.add(edit self, typed: Str, picks: List<Spot>, rock: Rock) {
  claim succeeds
    == old (@figures.size < 8
      and 3 <= stars_of(picks).size <= 12
      and @has_room_for(picks, rock)
      and @allows_name(@figures.size, typed))
  claim if fails {
    identical(self, old self)
  } else {
    @figures == old @figures + [Figure { name: unicode.trim(typed), picks }]
  }

  if @is_full() { fail Objection.too_many_figures }
  if @objection_to(picks, rock) is some(objection) { fail objection }
  if stars_of(picks).size < fewest_stars { fail Objection.too_few_stars }
  name = @name_for(@figures.size, typed)
  @figures.push(Figure { name, picks })
}

pub fn Atlas.rename(edit self, index: Size, typed: Str) {
  require index < @figures.size
  claim succeeds == old @allows_name(index, typed)
  claim if fails {
    identical(self, old self)
  } else {
    @figures == (old @figures).with_item_at(index, Figure {
      ..old @figures[index],
      name: unicode.trim(typed),
    })
  }

  name = @name_for(index, typed)
  @figures[index].name = name
}

// Whether every star of the figure at this index would be on the ceiling, off the rock and out of
// the other figures, if its first star were on this perch.
pub spec fn Atlas.allows_move(self, index: Int, perch: Spot, rock: Rock) -> Bool {
  picks = @figures[index].picks
  every pick in picks {
    (lane, row) = (pick.lane + perch.lane - picks[0].lane, pick.row + perch.row - picks[0].row)
    0 <= lane < 48
      and 0 <= row < 12
      and not rock.covers(Spot { lane, row })
      and every i, other in @figures { i == index or not other.picks.has(Spot { lane, row }) }
  }
}

pub spec fn is_shifted(was: Spot, now: Spot, step: (Int, Int)) -> Bool {
  now.lane == was.lane + step.0 and now.row == was.row + step.1
}

// They're the same perches in the same order, all shifted by the same lanes and rows.
pub spec fn are_shifted(was: [Spot], now: [Spot], step: (Int, Int)) -> Bool {
  now.size == was.size and every i in 0..was.size { is_shifted(was[i], now[i], step) }
}

pub spec fn are_shifted_lines(was: [(Spot, Spot)], now: [(Spot, Spot)], step: (Int, Int)) -> Bool {
  now.size == was.size and every i in 0..was.size {
    is_shifted(was[i].0, now[i].0, step) and is_shifted(was[i].1, now[i].1, step)
  }
}

// The picks that the figure at this index would have, if its first star were on this perch. Its own
// old stars aren't in its way.
fn Atlas.picks_after_move(self, index: Size, perch: Spot, rock: Rock) -> List<Spot> {
  require index < @figures.size
  claim succeeds == @allows_move(index, perch, rock)
  claim if succeeds {
    are_shifted(@figures[index].picks, result, @figures[index].step_to(perch))
  }

  (by_lanes, by_rows) = @figures[index].step_to(perch)
  var picks = List<Spot>()
  for pick in @figures[index].picks {
    picks.push(pick.shifted(by_lanes, by_rows) else fail Objection.star_is_off_ceiling)
  }

  prove every i, was in @figures[index].picks {
    picks[i] == Spot { lane: was.lane + by_lanes, row: was.row + by_rows }
  }

  for pick in picks {
    if rock.covers(pick) { fail Objection.star_is_rock }
    for i, other in @figures {
      if i != index and other.picks.has(pick) { fail Objection.star_is_in(other.name) }
    }
  }

  picks
}

// Returns false if it's put down just where it was.
pub fn Atlas.move(edit self, index: Size, perch: Spot, rock: Rock) -> Bool {
  require index < @figures.size
  spec was = old @figures[index]
  spec step = (perch.lane - was.picks[0].lane, perch.row - was.picks[0].row)
  claim succeeds == (perch == was.picks[0] or old @allows_move(index, perch, rock))
  claim if succeeds { result == (perch != was.picks[0]) }
  claim if fails or perch == was.picks[0] {
    identical(self, old self)
  } else {
    picks = @figures[index].picks
    are_shifted(was.picks, picks, step)
      and @figures == (old @figures).with_item_at(index, Figure { ..was, picks, run: 0 })
  }

  // It has the same shape, lines and order of stars.
  claim if succeeds {
    are_shifted(was.stars(), @figures[index].stars(), step)
      and are_shifted_lines(lines_of(was.picks), lines_of(@figures[index].picks), step)
  }

  if perch == @figures[index].picks[0] { return false }
  picks = @picks_after_move(index, perch, rock)
  proof shifting_keeps_stars(was.picks, picks, step)
  proof shifting_keeps_lines(was.picks, picks, step)
  @figures[index] = Figure { ..@figures[index], picks, run: 0 }
  true
}

pub fn Atlas.erase(edit self, index: Size) {
  require index < @figures.size
  claim @figures == (old @figures)[..index] + (old @figures)[index + 1..]

  _ = @figures.remove(index)
}

pub fn Atlas.set_tended(edit self, index: Size, is_tended: Bool) {
  require index < @figures.size
  claim @figures == (old @figures).with_item_at(index, Figure { ..old @figures[index], is_tended })

  @figures[index].is_tended = is_tended
}

pub spec fn Atlas.tends(self, perch: Spot) -> Bool {
  any figure in @figures { figure.is_tended and figure.picks.has(perch) }
}

// These are in the order that they're served.
pub fn Atlas.tended_stars(self) -> List<Spot> {
  claim every perch: Spot { result.has(perch) == @tends(perch) }

  @figures.filter(figure => figure.is_tended).flat_map(figure => figure.stars())
}

pub fn Atlas.count_runs(edit self, colony: Colony) {
  claim @figures.size == old @figures.size
  claim every i, was in old @figures {
    counted_a_run(was, @figures[i], every star in was.picks { colony.is_taken(star) })
  }

  for edit figure in @figures {
    figure.run = if figure.gaps(colony).is_empty() { figure.run + 1 } else { 0 }
    figure.best_run = max(figure.best_run, figure.run)
  }
}

// A dawn has lengthened its run or ended it, and changed nothing else about it.
pub spec fn counted_a_run(was: Figure, now: Figure, is_whole: Bool) -> Bool {
  now.run == (if is_whole { was.run + 1 } else { 0 })
    and now.best_run == max(was.best_run, now.run)
    and now == Figure { ..was, run: now.run, best_run: now.best_run }
}
