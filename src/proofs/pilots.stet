// Why a sweep in floats gives the whole-number answer.
part of pilots

// At every tick of a hold, a nozzle is aimed at its exact part of the turn.
pub proof fn sweep_is_exact(turn: Int, hold: Int, age: Int) {
  require -widest_turn <= turn <= widest_turn, 1 <= hold <= far_off, 0 <= age <= hold

  spec line = sweep_of(turn, hold)
  claim turn_after(F64(age), line.0, line.1) == turn * age / hold

  if turn > 0 { rightward_is_exact(turn, hold, age) }
  if turn < 0 { leftward_is_exact(turn, hold, age) }
}

proof fn rightward_is_exact(turn: Int, hold: Int, age: Int) {
  require 0 < turn <= widest_turn, 1 <= hold <= far_off, 0 <= age <= hold

  spec exact =
    F64(age).mul_add(F64(turn) * (1.0 / F64(hold)), F64(turn.sign()) * 0.5 * (1.0 / F64(hold)))
  claim exact.to_int_clamped(-widest_turn, widest_turn) == turn * age / hold

  prove 0 <= turn * age / hold <= turn
  prove F64(turn * age / hold) <= exact
  prove exact < F64(turn * age / hold + 1)
}

proof fn leftward_is_exact(turn: Int, hold: Int, age: Int) {
  require -widest_turn <= turn < 0, 1 <= hold <= far_off, 0 <= age <= hold

  spec exact =
    F64(age).mul_add(F64(turn) * (1.0 / F64(hold)), F64(turn.sign()) * 0.5 * (1.0 / F64(hold)))
  claim exact.to_int_clamped(-widest_turn, widest_turn) == turn * age / hold

  prove turn <= turn * age / hold <= 0
  prove exact <= F64(turn * age / hold)
  prove F64(turn * age / hold - 1) < exact
}
