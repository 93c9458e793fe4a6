test "flickering takes at most 16% off a glow, and adds nothing" (worm: Glowworm, tenths: u16) {
  share = 1000.0 * brightness(worm, F64(tenths) / 10.0) / F64(worm.glow())
  expect 0.8399 <= share <= 1.0
}
