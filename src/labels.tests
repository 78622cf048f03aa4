import ./samples

fn last_label(cues: Str) -> Text {
  text(samples.trio_with(cues)).lines().last() else panic("beat 0 has a label")
}

// The labels go on to the latest end of any hold, even one that the jet's next cue cuts short.
test last_label {
  "cue star at=0 height=1"                                => "0.00\t0.00\t0"
  "cue star at=3,1 hold=2 height=1"                       => "5.00\t5.00\t5"
  "cue star at=3 hold=2.001 height=1"                     => "6.00\t6.00\t6"
  "cue star,left,right at=1 stagger=1.75 hold=2 height=1" => "7.00\t7.00\t7"
  "cue star at=0 hold=9 height=1\ncue star at=2 height=1" => "9.00\t9.00\t9"
}
