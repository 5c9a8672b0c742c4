// Which key does what in the game. app.stet has the keys for help and quitting.
import extra/tui
import ./game { Action }

pub table action_for(key: tui.Key) -> Action? {
  :left or :char('a' | 'h')           => :left
  :right or :char('d' | 'l')          => :right
  :up or :char('w' | 'k')             => :change(:raise)
  :down or :char('s' | 'j')           => :change(:lower)
  :char(' ')                          => :change(:lay)
  :char('x') or :backspace or :delete => :change(:lift_off)
  :char('+' | '=')                    => :change(:thicken)
  :char('-' | '_')                    => :change(:thin)
  :char('b')                          => :change(:add_ballast)
  :char('v')                          => :change(:remove_ballast)
  :char('u')                          => :travel(:undo)
  :char('y')                          => :travel(:redo)
  :char('c')                          => :clear
  :char('g')                          => :recall_best
  :char('>')                          => :mirror(:left)
  :char('<')                          => :mirror(:right)
  :enter                              => :go_on
  :char('r')                          => :restore
  :char('p')                          => :previous_gorge
  :char('n')                          => :next_gorge
  else                                => none
}
