test "every strand stays in the air that it was given" (worm: Glowworm, swing: u8, tenths: u16) {
  sweep = Block { ..worm.snare(), right: worm.snare().right + swing }
  lines = strands(worm, sweep, F64(tenths) / 10.0)
  expect lines.map(line => line.length).max() == F64(sweep.bottom)
  for line in lines {
    expect [line.top_x, line.bend_x, line.tip_x].all(x => F64(sweep.left) <= x < F64(sweep.right))
  }
}
