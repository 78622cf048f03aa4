test "a motor takes whole steps until it's near, and needs no command to stay" {
  var track = Track(40)
  for tick in -2..5 { track.move_toward(tick, 100) }
  track.move_toward(9, -100)
  expect track.commands.map(command => (command.tick, command.value))
    == [(-2, 40), (-1, 80), (0, 100), (9, 60)]
}

test "playing a track repeats the moves that made it" (targets: List<i16>, step: u8) {
  var track = Track(Int(step) + 1), values = List<Int>()
  for tick, target in targets {
    track.move_toward(tick, target)
    values.push(track.value())
  }

  var playhead = Playhead()
  expect playhead.play_to(track, -1) == 0
  for tick, value in values { expect playhead.play_to(track, tick) == value }
}
