expect heel.name() == "heel"
expect Patch { level: 0, side: :inside }.name() == "big toe"
expect Patch { level: 5, side: :back }.name() == "back of knee"

test "each patch has a name of its own" {
  expect Set.of(all_patches().map(patch => patch.name())).size == 40
}

test "left undoes right, and four rights go all the way round" (start: Patch) {
  expect start.toward(:right)?.toward(:left) == start
  expect start.toward(:right)?.toward(:right)?.toward(:right)?.toward(:right) == start
}
