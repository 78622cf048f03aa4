import ./tempos { Tempo }

type Beat = Int where 0 <= it <= 100_000_000

fn steady(tempo: Tempo) -> Timing { Timing(Tempos(tempo), Pauses()) }

test "beats don't drift in a long show" { expect steady(70_000).tick_of(7_000_000) == 600_000 }

test "changes to the same tempo move no beat" (tempo: Tempo, gaps: List<u16>, beat: Beat) {
  var changed = Tempos(tempo), at = 0
  for gap in gaps {
    changed.change(tempo, at + 1, gap / 2)
    at += 1 + Int(gap)
  }

  expect Timing(changed, Pauses()).time_of(beat) == steady(tempo).time_of(beat)
}

test "with one tempo, ticks and whole beats are exact" (tempo: Tempo, beat: Beat) {
  timing = steady(tempo)
  expect timing.tick_of(beat) == (beat * 6000 + tempo / 2) / tempo

  on_beat = timing.tick_of(beat / 1000 * 1000)
  for tick in [-on_beat - 1, -on_beat, on_beat - 1, on_beat, on_beat + 1] {
    expect timing.whole_beat_at(tick) == (tick * tempo).floor_div(6_000_000)
  }
}

// At this tempo, beats would be 0.5 s apart.
fn beat_shown(tick: Int) -> Int {
  var waits = Pauses()
  waits.add(2000, 1500)
  var timing = Timing(Tempos(120_000), waits)
  timing.add(Mark { at: 0, ms: 2500 })
  timing.add(Mark { at: 4000, ms: 6400 })
  timing.whole_beat_at(tick)
}

test beat_shown {
  -1  => -6
  0   => -5
  249 => -1
  250 => 0
  309 => 0
  310 => 1
  370 => 2
  579 => 2
  580 => 3
  690 => 5
}

test "a pace that isn't whole doesn't move a beat that's just on a tick, or just between two" {
  timing = steady(90_000)
  expect (timing.whole_beat_at(199), timing.whole_beat_at(200)) == (2, 3)
  expect steady(84_000).tick_of(7) == 1
}
