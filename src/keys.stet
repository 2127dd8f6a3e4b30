// Which key does what on the board.
import extra/tui { Key }
import ./app { Action }

pub table action_for(key: Key) -> Action? {
  :left or :char('h')      => :step(:west)
  :right or :char('l')     => :step(:east)
  :up or :char('k')        => :up
  :down or :char('j')      => :down
  :home or :char('7')      => :step(:north_west)
  :page_up or :char('9')   => :step(:north_east)
  :end or :char('1')       => :step(:south_west)
  :page_down or :char('3') => :step(:south_east)
  :tab                     => :turn_over
  :char('v')               => :mark_block
  :escape                  => :cancel
  :char('c')               => :place(:upright)
  :char('C')               => :place(:flipped)
  :char('f')               => :flip
  :char('x')               => :remove
  :char('p') or :char(' ') => :paint
  :char('e')               => :erase
  :char('+') or :char('=') => :trim(0.25)
  :char('-')               => :trim(-0.25)
  :char('t')               => :move_tap
  :char('g')               => :bolt_lugs
  :char('n')               => :next_problem
  :char('u')               => :undo
  :char('U')               => :redo
  :char('s')               => :open(:settings)
  :char('r')               => :open(:report)
  :char('?')               => :open(:help)
  :char('w')               => :ask(:save)
  :char('o')               => :ask(:export)
  :char('q')               => :quit
  else                     => none
}

pub const help = """
  Arrows, h j k l  Move. 7 9 1 3 move diagonally, as on a keypad.
  Tab              Go to the other face.
  v                Mark a block's corner, for c, C, f, x, p, e or g.
  c  C             Place a cell with its + end up, or down.
  f  x             Flip a cell, or remove it.
  p, Space         Put the pen down or lift it. It draws on the plate at
                   the cursor, and joins any plate that it runs into.
                   With a block marked, lay one new plate over the block.
  e                Erase metal.
  +  -             Cut a plate's edge farther back, or less far.
  t                Fix a plate's tap here, or let it go.
  g                Put a lug here or take it off, or put lugs on a block.
  n  r             Go to the next problem, or read the report.
  u  U             Undo, redo.
  s                Settings, and the spacing table.
  w  o  q          Save, export both faces and the report, quit.

  ◆ tap   ! problem   ━━ more than two cells' voltage   ══ too close
  [+] lug   ╌╌ a neck that's too narrow for its current
  """
