// The state of the editor, and what the user can do to it. This module knows nothing about the
// screen or the disk.
import ./design { Millimeters }
import ./form { Form }
import ./grid { Block, Direction, Spot }
import ./layout { Layout, Orientation, PlateId, Side }
import ./layout_file
import ./report
import ./review { Review }

pub type Action =
  | step(Direction)
  | up
  | down
  | turn_over
  | mark_block
  | cancel
  | place(Orientation)
  | flip
  | remove
  | paint
  | erase
  | trim(Millimeters)
  | move_tap
  | bolt_lugs
  | next_problem
  | undo
  | redo
  | open(Dialog)
  | ask(Request)
  | quit

pub type Dialog = settings | help | report | confirm_quit

// What the App can't do by itself, and leaves for main.
pub type Request = save | export | save_and_quit | quit

// A layout in the undo history is kept as its file, which takes about a tenth of the memory.
type Snapshot = Frozen<Text>

// The large parts are Frozen, because the whole App is copied for each key.
pub type App {
  pub readonly name: Text,
  pub readonly review: Frozen<Review>,
  pub readonly is_modified: Bool = false,
  pub readonly cursor: Spot = Spot { row: 1, column: 1 },
  pub readonly side: Side = :top,
  // The corner of the marked block that's opposite the cursor.
  pub readonly mark: Spot? = none,
  // While the pen is down, moving the cursor draws on the plate that's under it.
  pub readonly is_pen_down: Bool = false,
  // The problem that the cursor was last sent to, until the next edit.
  pub readonly shown_problem: Size? = none,
  pub dialog: Dialog? = none,
  pub form: Form,
  // The report is only written when its dialog opens.
  pub readonly report_lines: Frozen<List<Text>> = Frozen.of([]),
  pub notice: Text = "",
  pub request: Request? = none,
  saved: Frozen<Layout>?,
  past: List<Snapshot> = [],
  future: List<Snapshot> = [],
}

pub fn App.new(take drawn: Layout, name: Str) -> App {
  saved = Frozen.of(drawn)
  App { name, review: Frozen.of(Review.of(saved)), form: Form.of(saved.value), saved }
}

// Records what the file holds, which is none if that isn't known.
pub fn App.set_saved(edit self, take saved: Frozen<Layout>?) {
  @saved = saved
  @is_modified = @saved != @review.layout
}

// Whether stopping now would lose any of the user's work. Being modified isn't enough: a table from
// --spacing modifies the layout before any key is pressed, and it's still in its own file. Nor is a
// history, since its edits may have been saved or undone.
pub fn App.has_unsaved_edits(self) -> Bool {
  @is_modified and not (@past.is_empty() and @future.is_empty())
}

pub fn App.layout(self) -> read Layout { @review.layout.value }

pub fn App.plate(self) -> PlateId? { @layout().plate_at(@side, @cursor) }

// What the next edit applies to.
pub fn App.selection(self) -> Block { Block { from: @mark else @cursor, to: @cursor } }

pub fn App.act(edit self, action: Action) {
  @notice.clear()
  was_pen_down = @is_pen_down
  if action is not :step(_) | :up | :down { @is_pen_down = false }

  side = @side
  match action {
    :step(direction) => @move_to(@cursor.neighbor(direction))
    :up => @move_to(Spot.at(@cursor.row - 1, @cursor.column))
    :down => @move_to(Spot.at(@cursor.row + 1, @cursor.column))
    :turn_over => @side = @side.other()
    :mark_block => @mark = if @mark is none { @cursor } else { none }
    :cancel => @mark = none
    :place(orientation) => {
      @change_selection((edit draft, spots) => draft.place_cells(spots, orientation))
    }
    :flip => @change_selection((edit draft, spots) => draft.flip_cells(spots))
    :remove => @change_selection((edit draft, spots) => draft.remove_cells(spots))
    :paint => if not was_pen_down { @paint() }
    :erase => @change_selection((edit draft, spots) => draft.erase_metal(side, spots))
    :trim(amount) => @trim(amount)
    :move_tap => @move_tap()
    :bolt_lugs => @bolt_lugs()
    :next_problem => @go_to_next_problem()
    :undo => @undo()
    :redo => @redo()
    :open(dialog) => @open(dialog)
    :ask(request) => @request = request
    :quit => if @is_modified { @open(:confirm_quit) } else { @request = :quit }
  }
}

fn App.open(edit self, dialog: Dialog) {
  @form = Form.of(@layout())
  if dialog is :report {
    @report_lines = Frozen.of(report.write(@review.value, @name).lines().map(line => Text(line)))
  }

  @dialog = dialog
}

// If any field is refused, nothing changes and the dialog stays open.
pub fn App.apply_form(edit self) {
  draft = @form.applied_to(copy @layout()) catch e {
    @form.error = "{e}."
    return
  }

  @commit(draft)
  @dialog = none
}

fn App.move_to(edit self, target: Spot?) {
  next = target else return
  if @is_pen_down {
    var draft = copy @layout()
    draft.extend_plate(@side, @cursor, next)
    @commit(draft)
  }

  @cursor = next
}

// Lays a plate over the marked block. With no block, it puts the pen down, on a new plate if the
// spot is bare.
fn App.paint(edit self) {
  side = @side
  @is_pen_down = @mark is none
  if @mark is not none or @plate() is none {
    @change_selection((edit draft, spots) => draft.lay_plate(side, spots))
  }
}

// Cuts the plate at the cursor farther back, or less far if `amount` is negative.
fn App.trim(edit self, amount: Millimeters) {
  id = @plate() else return @notice.add("There's no plate here.")
  var draft = copy @layout()
  draft.set_setback(id, draft.plate(id).setback + amount) catch e {
    return @notice.add("Not changed: {e}.")
  }

  @commit(draft)
}

fn App.move_tap(edit self) {
  id = @plate() else return @notice.add("There's no plate here.")
  var draft = copy @layout()
  draft.toggle_tap(@side, @cursor)
  is_fixed = draft.plate(id).tap is not none
  @notice = if is_fixed {
    "{id}'s tap is fixed here."
  } else {
    "{id}'s tap is placed for you again."
  }

  @commit(draft)
}

// Puts a lug on all the metal in the marked block. With no block, it puts one at the cursor, or
// takes it off.
fn App.bolt_lugs(edit self) {
  side = @side
  if @selection().spots().all(spot => @layout().plate_at(side, spot) is none) {
    @notice.add("There's no plate here.")
  }

  is_on = @mark is not none or not @layout().lugs(side).has(@cursor)
  @change_selection((edit draft, spots) => draft.set_lugs(side, spots, is_on))
}

fn App.change_selection(edit self, change: fn(edit Layout, [Spot])) {
  var draft = copy @layout()
  change(edit draft, @selection().spots())
  @mark = none
  @commit(draft)
}

// Makes `draft` the current layout, as one step that can be undone.
fn App.commit(edit self, take draft: Layout) {
  if draft == @layout() { return }
  @past.push(@snapshot())
  @future.clear()
  @show(draft)
}

fn App.show(edit self, take drawn: Layout) {
  @review = Frozen.of(Review.of(Frozen.of(drawn)))
  @is_modified = @saved != @review.layout
  @shown_problem = none
}

fn App.go_to_next_problem(edit self) {
  count = @review.problems.size
  if count == 0 { return @notice.add("There are no problems.") }
  index = if @shown_problem is some(shown) { (shown + 1) % count } else { 0 }
  next = @review.problems[index]
  @cursor = next.spots.first() else @cursor
  @side = next.side else @side
  @mark = none
  @shown_problem = index
}

fn App.snapshot(self) -> Snapshot { Frozen.of(layout_file.encode(@layout())) }

fn App.restore(edit self, snapshot: Snapshot) {
  @show(layout_file.decode(snapshot.value) catch e { panic("a snapshot doesn't read back: {e}") })
}

fn App.undo(edit self) {
  earlier = @past.pop() else return @notice.add("There's nothing to undo.")
  @future.push(@snapshot())
  @restore(earlier)
}

fn App.redo(edit self) {
  later = @future.pop() else return @notice.add("There's nothing to redo.")
  @past.push(@snapshot())
  @restore(later)
}
