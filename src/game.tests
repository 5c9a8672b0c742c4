// A game with two blocks laid, and a trial of them in which every tick panics.
pub fn broken() -> Game {
  var state = Game.new()
  for _ in 0..2 { state.act(:change(:lay)) }
  Game { ..state, trial: trial.broken(state.design()) }
}
