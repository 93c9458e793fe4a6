fn is_inside(slices: [Slice], block: Block) -> Bool {
  slices.all(slice => {
    F64(block.left) <= slice.left <= slice.right <= F64(block.right)
      and F64(block.top) <= slice.y <= F64(block.bottom)
  })
}

test "a formation stays inside its blocks, and is one piece once joined" (formation: Formation) {
  carved = pieces(formation)
  if formation.grown == 2000 {
    expect carved.size == 1 and is_inside(carved[0], formation.shaft())
  } else {
    expect is_inside(carved[0], formation.stalactite())
    expect is_inside(carved[1], formation.stalagmite())
  }
}
