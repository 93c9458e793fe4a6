// A glowworm's fishing lines. They're drawn inside the air that the rules have found to be clear.
import browser
import ../rules/glowworm { Glowworm }
import ../rules/space { Block }
import ./brush { Brush }
import ./noise { mix, scatter, wave }
import ./perspective { project, scale_at, seat_x, seat_z }

const strand_count = 5
const strand_spacing = 13.0

// A curve from the ceiling at `top_x`, pulled toward `bend_x`, that ends at `tip_x`. Such a curve
// never leaves the span of those three.
data Strand { top_x: F64, bend_x: F64, tip_x: F64, length: F64 }

fn strands(worm: Glowworm, sweep: Block, seconds: F64) -> List<Strand> {
  (seat, seed) = (seat_x(worm.perch), worm.perch.index())
  (slack, longest) = (F64(sweep.right - worm.snare().right), F64(worm.threads))
  List.filled_by(strand_count, i => {
    offset = strand_spacing * F64(i - strand_count / 2)

    // Each ripple of the draft travels down the cave, so neighbors sway nearly together.
    ripple = seconds * 0.9 - (seat + if worm.is_tangled() { 0.0 } else { 6.0 * offset }) / 700.0
    lean = slack * (0.6 + 0.4 * wave(ripple, worm.perch.row / 3))
    if worm.is_tangled() {
      return Strand {
        top_x: seat + offset,
        bend_x: seat - offset,
        tip_x: seat + lean,
        length: longest,
      }
    }

    share = if i == seed % strand_count { 1.0 } else { mix(0.4, 0.95, scatter(seed, i)) }
    top_x = seat + offset
    Strand { top_x, bend_x: top_x, tip_x: top_x + lean * share * share, length: longest * share }
  })
}

pub fn draw(brush: Brush, worm: Glowworm, sweep: Block, glow: F64, seconds: F64) {
  if worm.threads == 0 { return }
  z = seat_z(worm.perch)
  lines = strands(worm, sweep, seconds)
  brush.pen.begin_path()
  for line in lines {
    top = project(line.top_x, 0.0, z)
    bend = project(line.bend_x, 0.55 * line.length, z)
    tip = project(line.tip_x, line.length, z)

    // Starting at the tip puts a bead there, and keeps the strands' beads out of step.
    brush.pen.move_to(tip.x, tip.y)
    brush.pen.quadratic_curve_to(bend.x, bend.y, top.x, top.y)
  }

  near = scale_at(z)
  rgb = if worm.is_tangled() { "255 190 120" } else { "130 230 255" }
  brush.stroke("rgb({rgb} / {near * (0.06 + 0.16 * glow)})", 0.8)

  // Short dashes are the beads of glue. They're too small to need round ends, which are slow.
  bead = 1.9 * near
  brush.pen.set_line_dash([bead, near * mix(7.5, 12.5, scatter(worm.perch.index(), 9))])
  brush.stroke("rgb({rgb} / {near * (0.16 + 0.42 * glow)})", bead)
  brush.pen.set_line_dash(List<F64>())
  if worm.is_tangled() { draw_knot(brush, lines[0], z) }
}

fn draw_knot(brush: Brush, line: Strand, z: F64) {
  brush.trace(List.filled_by(28, i => {
    turn = F64(i) * 0.9
    project(line.tip_x + 13.0 * turn.sin(), line.length * (0.95 + 0.05 * (turn * 0.63).cos()), z)
  }))

  brush.stroke("rgb(255 190 120 / 0.5)", 0.8)
}
