import ../helpers/caves { crown }
import ../rules/atlas { Name }

test "a name stands close to its figure, and covers no light if there's room" {
  lit = space.all_spots.filter(spot => spot.row == 0)
  [laid] = lay_out([Figure { name: "The Crown", picks: crown() }], lit) else panic("there's one")
  expect laid.lines.size == 4 and laid.gaps == [crown()[1], crown()[3]]
  expect laid.label.distance_to(nearest_star(laid.label, crown().map(on_chart))) < longest_untied
  expect not (lit + crown()).any(perch => laid.label.covers(on_chart(perch), star_radius))
}

test "eight long names keep apart, on the chart and off the stars, even in a corner of a full ceiling" {
  set_time_limit(120s)
  name = each("W", "星", "각\u{1100}\u{1100}\u{1100}").repeat(24)
  first = each(0, 240, 480)
  stars = space.all_spots[first..first + 96]
  laid = lay_out(
    stars.chunks(12).map(picks => Figure { name: Name(unicode.first_graphemes(name, 24)), picks }),
    space.all_spots,
  )
  expect laid.size == 8
  for i, figure in laid {
    expect figure.label.is_on_chart() and figure.label.half_width > 180.0
    expect not stars.any(star => figure.label.covers(on_chart(star), star_radius))
    for other in laid[..i] {
      apart = other.label.middle - figure.label.middle
      expect apart.y.abs() > F64(name_size) or apart.x.abs() >= 2.0 * figure.label.half_width
    }
  }
}

test "a figure whose name stands apart keeps other names off the dotted line between them" {
  [laid] = lay_out([Figure { name: "The Crown", picks: crown() }], []) else panic("there's one")
  star = on_chart(crown()[3])
  apart = ChartedFigure {
    ..laid,
    label: Label { ..laid.label, middle: star + Point { x: 0.0, y: 200.0 } },
  }

  between = Label { middle: star + Point { x: 0.0, y: 100.0 }, half_width: 54.0 }
  expect laid.is_clear_of(between) and not apart.is_clear_of(between)
}
