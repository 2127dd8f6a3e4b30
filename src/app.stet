// The state of the editor, and what the user can do to it. This module knows nothing about the
// screen or about files.
import ./grid { Block, Direction, Spot }
import ./layout { Layout, Orientation, Side }

pub type Action =
  | step(Direction)
  | up
  | down
  | turn_over
  | mark_block
  | cancel
  | place(Orientation)
  | flip
  | remove
  | undo
  | redo

// The layouts are Frozen, because the whole App is copied for each key.
pub type App {
  pub readonly layout: Frozen<Layout>,
  pub readonly cursor: Spot = Spot { row: 1, column: 1 },
  pub readonly side: Side = :top,
  // The corner of the marked block that's opposite the cursor.
  pub readonly mark: Spot? = none,
  pub notice: Text = "",
  past: List<Frozen<Layout>> = [],
  future: List<Frozen<Layout>> = [],
}

pub fn App.new(take drawn: Layout) -> App { App { layout: Frozen.of(drawn) } }

// What the next edit applies to.
pub fn App.selection(self) -> Block { Block { from: @mark else @cursor, to: @cursor } }

pub fn App.act(edit self, action: Action) {
  @notice.clear()
  match action {
    :step(direction) => @move_to(@cursor.neighbor(direction))
    :up => @move_to(Spot.at(@cursor.row - 1, @cursor.column))
    :down => @move_to(Spot.at(@cursor.row + 1, @cursor.column))
    :turn_over => @side = @side.other()
    :mark_block => @mark = if @mark is none { @cursor } else { none }
    :cancel => @mark = none
    :place(orientation) => {
      @change_selection((edit draft, spots) => draft.place_cells(spots, orientation))
    }
    :flip => @change_selection((edit draft, spots) => draft.flip_cells(spots))
    :remove => @change_selection((edit draft, spots) => draft.remove_cells(spots))
    :undo => @undo()
    :redo => @redo()
  }
}

fn App.move_to(edit self, target: Spot?) { @cursor = target else return }

fn App.change_selection(edit self, change: fn(edit Layout, [Spot])) {
  var draft = @layout.value
  change(edit draft, @selection().spots())
  @mark = none
  @commit(draft)
}

// Makes `draft` the current layout, as one step that can be undone.
fn App.commit(edit self, take draft: Layout) {
  if draft == @layout.value { return }
  @past.push(@layout)
  @future.clear()
  @layout = Frozen.of(draft)
}

fn App.undo(edit self) {
  earlier = @past.pop() else return @notice.add("There's nothing to undo.")
  @future.push(@layout)
  @layout = earlier
}

fn App.redo(edit self) {
  later = @future.pop() else return @notice.add("There's nothing to redo.")
  @past.push(@layout)
  @layout = later
}
