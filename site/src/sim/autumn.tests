test "winter opens on a clear road, and on a fence that's buried under four stripes" {
  pack = snow().pack
  expect road.deepest(pack) == 0
  expect pack.columns[60].stripes.map(stripe => Int(stripe.storm)) == [1, 2, 3, 4]
  expect meters_deep(pack.depth(60)) > buried_fence.top()
}
