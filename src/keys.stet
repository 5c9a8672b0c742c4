// Which key does what in the game. app.stet has the keys for help and quitting.
import extra/tui
import ./game { Action }

pub table action_for(key: tui.Key) -> Action? {
  :left or :char('a' | 'h')           => :left
  :right or :char('d' | 'l')          => :right
  :up or :char('w' | 'k')             => :build(:change(:raise))
  :down or :char('s' | 'j')           => :build(:change(:lower))
  :char(' ')                          => :build(:change(:lay))
  :char('x') or :backspace or :delete => :build(:change(:lift_off))
  :char('+' | '=')                    => :build(:change(:thicken))
  :char('-' | '_')                    => :build(:change(:thin))
  :char('b')                          => :build(:change(:add_ballast))
  :char('v')                          => :build(:change(:remove_ballast))
  :char('u')                          => :build(:travel(:undo))
  :char('y')                          => :build(:travel(:redo))
  :char('c')                          => :build(:clear)
  :char('g')                          => :build(:recall_best)
  :char('>')                          => :build(:mirror(:left))
  :char('<')                          => :build(:mirror(:right))
  :enter                              => :go_on
  :char('r')                          => :restore
  :char('p')                          => :previous_gorge
  :char('n')                          => :next_gorge
  else                                => none
}
