fn in_dl(width: Int, height: Int, thickness: Int) -> Fit {
  try_fit(Piece { width, height, thickness }, 22_000, 11_000, 300)
}

test "exactly the clearance is enough, and a tick less in either direction isn't" {
  expect in_dl(10_670, 21_670, 30).passes()
  expect not in_dl(10_671, 21_670, 30).passes()
  expect not in_dl(10_670, 21_671, 30).passes()
  expect not in_dl(10_670, 21_670, 31).passes()
}

test "a wide piece is turned to fit" {
  expect in_dl(21_000, 10_000, 30) == Fit {
    across: Gap { room: 22_000, spare: 970, is_clear: true },
    along: Gap { room: 11_000, spare: 970, is_clear: true },
  }
}

test "the envelopes have their standard sizes" {
  sizes = Envelope.all.map(it => it.unit.show_size(it.unit.ticks(it.long), it.unit.ticks(it.short)))
  expect sizes == [
    "114 × 81 mm", "162 × 114 mm", "155 × 155 mm", "220 × 110 mm", "229 × 114 mm", "229 × 162 mm",
    "324 × 229 mm", "5.75 × 4.375 in", "7.25 × 5.25 in", "9.5 × 4.125 in", "9 × 6 in", "12 × 9 in",
  ]
}
