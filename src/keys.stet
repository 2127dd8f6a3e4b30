// Which key does what on the board.
import extra/tui { Key }
import ./app { Action }

pub table action_for(key: Key) -> Action? {
  :left or :char('h')      => :step(:west)
  :right or :char('l')     => :step(:east)
  :up or :char('k')        => :up
  :down or :char('j')      => :down
  :home or :char('7')      => :step(:north_west)
  :page_up or :char('9')   => :step(:north_east)
  :end or :char('1')       => :step(:south_west)
  :page_down or :char('3') => :step(:south_east)
  :tab                     => :turn_over
  :char('v')               => :mark_block
  :escape                  => :cancel
  :char('c')               => :place(:upright)
  :char('C')               => :place(:flipped)
  :char('f')               => :flip
  :char('x')               => :remove
  :char('p') or :char(' ') => :paint
  :char('e')               => :erase
  :char('+') or :char('=') => :trim(0.25)
  :char('-')               => :trim(-0.25)
  :char('t')               => :move_tap
  :char('n')               => :next_problem
  :char('u')               => :undo
  :char('U')               => :redo
  else                     => none
}
