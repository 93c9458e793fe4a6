// The room that a name takes on the star map, whether it's a figure's or a constellation's.
import ./perspective { Point, chart_holds }

pub const half_height = 15.0
const side_margin = 8.0

// The room includes a margin.
pub data Label { middle: Point, half_width: F64 }

pub fn Label.around(middle: Point, text_width: F64) -> Label {
  Label { middle, half_width: text_width / 2.0 + side_margin }
}

// The most that the name itself may take up.
pub fn Label.text_width(self) -> F64 { 2.0 * (@half_width - side_margin) }

// Whether it would lie over a mark that reaches this far above and below its middle.
pub fn Label.covers(self, mark: Point, radius: F64) -> Bool {
  (mark.x - @middle.x).abs() < @half_width and (mark.y - @middle.y).abs() < half_height + radius
}

pub fn Label.overlaps(self, other: Label) -> Bool {
  (@middle.x - other.middle.x).abs() < @half_width + other.half_width
    and (@middle.y - other.middle.y).abs() < 2.0 * half_height
}

// A line misses it just if there's a gap between them across, down, or square to the line.
pub fn Label.is_crossed_by(self, from: Point, to: Point) -> Bool {
  (half, apart) = ((to - from) / 2.0, (from + to) / 2.0 - @middle)
  apart.x.abs() < @half_width + half.x.abs()
    and apart.y.abs() < half_height + half.y.abs()
    and (apart.x * half.y - apart.y * half.x).abs()
      < @half_width * half.y.abs() + half_height * half.x.abs()
}

pub fn Label.nearest_to(self, at: Point) -> Point {
  Point {
    x: at.x.clamp(@middle.x - @half_width, @middle.x + @half_width),
    y: at.y.clamp(@middle.y - half_height, @middle.y + half_height),
  }
}

pub fn Label.distance_to(self, at: Point) -> F64 { @nearest_to(at).distance_to(at) }

// Whether it's on the chart from end to end, this far above and below its middle.
pub fn Label.is_on_chart(self, reach: F64 = half_height) -> Bool {
  [-@half_width, 0.0, @half_width].all(x => {
    [-reach, reach].all(y => chart_holds(@middle + Point { x, y }))
  })
}
