// A fork feeds a gate on its left and a bend on its right. The gate's right branch rejoins the
// bend's.
fn braid() -> Stream {
  outlets: List<Outlet> = [
    :fork(1, 2), :gate(3, 4, :left), :bend(:left, 4), :bend(:right, 5), :fork(5, 6), :mouth, :mouth,
  ]
  Stream { junctions: outlets.map(outlet => Junction { outlet }), first_melt: 7 }
}

fn units(minute: Minute, flips: [Size]) -> List<(Int, Int)> {
  braid().flow(minute, flips)[..5].map(split => (split.left, split.right))
}

test "a fork halves its water, and the odd unit goes left" {
  expect units(0, []) == [(4, 3), (4, 0), (3, 0), (0, 4), (2, 1)]
}

test "the melt rises by a unit each minute" {
  expect units(5, []) == [(6, 6), (6, 0), (6, 0), (0, 6), (3, 3)]
}

test "a flipped gate drains one branch and swells the other" {
  expect units(0, [1]) == [(4, 3), (0, 4), (3, 0), (0, 0), (4, 3)]
}

test "a gate that's flipped twice is as it was" { expect units(3, [1, 1]) == units(3, []) }

test "a turned stream runs as if its gate had been flipped once more" (minute: u8) {
  expect braid().turned().flow(minute, []) == braid().flow(minute, [1])
  expect braid().turned().flow(minute, [1]) == braid().flow(minute, [])
}
