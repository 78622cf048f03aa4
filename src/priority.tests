fn share_of(loads: [Load]) -> Share {
  var heads = List.filled(loads.size, 0)
  background_share(5000, loads, edit heads)
}

test "the background gets what the featured jets leave" {
  // 5000² - 4000² leaves 3000², so the two flows may add up to 3000.
  expect share_of([Load { from: 0, featured_flow: 1000, background_flow: 2000, need: 4000 }])
    == whole
  expect share_of([Load { from: 0, featured_flow: 1976, background_flow: 4096, need: 4000 }])
    == whole / 4
  expect share_of([Load { from: 0, featured_flow: 3001, background_flow: 4096, need: 4000 }]) == 0
}

test "the background isn't lowered for its own sake" {
  expect share_of([Load { from: 0, background_flow: 1 << 40 }]) == whole
}

test "a loss in another branch doesn't count against a featured jet" {
  pump = Load { from: 0 }
  featured = Load { from: 0, need: 4000 }
  expect share_of([pump, featured, Load { from: 0, background_flow: 4096 }]) == whole
  expect share_of([pump, Load { ..featured, background_flow: 4096 }]) == 3000
}
