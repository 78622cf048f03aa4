import ./samples

fn share_of(loads: [Load]) -> Share {
  var heads = List.filled(loads.size, 0), losses = List.filled(loads.size, Loss {})
  background_share(5000, loads, guess_share(5000, loads, edit losses), edit heads)
}

test "the background gets what the featured jets leave" {
  // 5000² - 4000² leaves 3000², so the two flows may add up to 3000.
  expect share_of([Load { from: 0, featured_flow: 1000, background_flow: 2000, need: 4000 }])
    == whole
  expect share_of([Load { from: 0, featured_flow: 1976, background_flow: 4096, need: 4000 }])
    == whole / 4
  expect share_of([Load { from: 0, featured_flow: 3001, background_flow: 4096, need: 4000 }]) == 0
}

test "the background isn't lowered for its own sake" {
  expect share_of([Load { from: 0, background_flow: 1 << 40 }]) == whole
}

test "a loss in another branch doesn't count against a featured jet" {
  pump = Load { from: 0 }
  featured = Load { from: 0, need: 4000 }
  expect share_of([pump, featured, Load { from: 0, background_flow: 4096 }]) == whole
  expect share_of([pump, Load { ..featured, background_flow: 4096 }]) == 3000
}

test "the guess is within one of the share, and a bad guess gives the same share" (guess: Share) {
  loads = [
    Load { from: 0, featured_flow: 10_000, background_flow: 90_000 },
    Load { from: 0, featured_flow: 5000, background_flow: 40_000, need: 80_000 },
  ]

  // By hand, the losses reach 60,000² at a fraction of 0.49578.
  var heads = [0; 2], losses = [Loss {}; 2]
  share = background_share(100_000, loads, guess, edit heads)
  expect share == 2030 and share - guess_share(100_000, loads, edit losses) is 0 | 1
}

test "a wide background jet that drains a small pump doesn't make a featured jet late" {
  show = samples.trio_with("""
    pump small head=60 flow=1
    jet wide from=small x=0 nozzle=42 travel=0.01
    jet fine from=small x=1 nozzle=8 travel=0.01 featured
    cue wide at=0 hold=20 height=0.1
    cue fine at=5 hold=10 height=7.77
    """)
  expect samples.miss_rows(show).filter(row => row.contains("fine")) == []
}
