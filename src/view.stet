// The screen: the faces side by side, with what's known about them above and below.
import extra/term_ui as ui
import extra/tui { Style }
import ./app { App }
import ./board_view
import ./clearance
import ./design { format_length, format_volts }
import ./dialogs
import ./keys
import ./layout { Side }

// A narrower screen shows one face at a time.
const width_for_both_faces = 100
const problem_rows = 3

// This runs again after every key, so it only changes the state inside a handler.
pub fn show(edit state: App) {
  headline(state)
  faces(state)
  inspector(state)
  if state.layout().design.duty is not none { ui.label(neck_at_cursor(state)) }
  problem_list(state)
  status_line(state)

  ui.on_event(event => {
    :key(key, :plain) = event else return false
    state.act(keys.action_for(key) else return false)
    true
  })

  dialogs.show(edit state)
}

fn headline(state: App) {
  found = state.review
  cells = found.layout.cells.size.with_noun("cell", "cells")
  ui.row(gap: 1, () => {
    color: tui.Color = if found.passes { :green } else { :red }
    ui.label(" {found.verdict()} ", style: Style { color, bold: true, reverse: true })
    ui.label("{cells}: {found.pack()} (intended {found.layout.design.goal()})", style: Style {
      bold: true,
    })

    ui.label(
      if state.is_modified { "{state.name}*" } else { state.name },
      align: :right,
      width: :fill,
    )
  })
}

fn faces(state: App) {
  ui.with_size((columns, _) => ui.row(height: :fill, () => {
    for side in Side.all {
      if side == state.side or columns >= width_for_both_faces { face_panel(state, side) }
    }
  }))
}

fn face_panel(state: App, side: Side) {
  title = if side is :top { "Top face" } else { "Bottom face, seen through from above" }
  border = if side == state.side { Style { color: :cyan } } else { Style { dim: true } }
  ui.panel(title, width: :fill, height: :fill, border_style: border, () => {
    ui.canvas((edit frame) => board_view.draw(edit frame, state, side))
  })
}

// Describes the plate at the cursor.
fn inspector(state: App) {
  id = state.plate() else return ui.label("{state.cursor}  no plate")
  volts = if state.review.volts(id) is some(known) { format_volts(known) } else { "no voltage" }
  setback = format_length(state.layout().plate(id).setback)
  tap = if state.review.tap_on(id) is some(placed) {
    ", tap {placed.name()} at {placed.spot}"
  } else {
    ""
  }

  ui.label("{state.cursor}  {id}: {volts}, setback {setback}{tap}")
}

fn neck_at_cursor(state: App) -> Text {
  loads = state.review.loads
    else return "Current isn't judged until there's one chain, with groups of the intended size."
  id = state.plate() else return "Neck: no plate"
  if loads.without_lug.has(id) { return "Neck: not judged until {id} has a lug" }
  neck = loads.necks.first_where(each => each.plate == id) else return "Neck: none"
  "Neck at {neck.joins[0].0}: {neck}"
}

// With no problems to list, this shows the highest voltages between neighbors.
fn problem_list(state: App) {
  problems = state.review.problems
  first = state.shown_problem else 0
  ui.column(height: :fixed(problem_rows), () => {
    if problems.is_empty() {
      for each in clearance.by_severity(state.review.clearances).first_items(problem_rows) {
        ui.label("{each}")
      }
    }

    for index in first..min(first + problem_rows, problems.size) {
      style = Style { color: :red, bold: index == state.shown_problem }
      ui.label("{index + 1}/{problems.size} {problems[index]}", style: style)
    }
  })
}

fn status_line(state: App) {
  if not state.notice.is_empty() {
    return ui.text(state.notice, style: Style { color: :yellow })
  }

  if state.is_pen_down {
    return ui.label("The pen is down. Move to draw, and press p to lift it.")
  }

  ui.label(
    "c cell  f flip  p paint  e erase  v block  Tab face  n problem  ? help  q quit",
    style: Style { dim: true },
  )
}
