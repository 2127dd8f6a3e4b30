// What opens over the board.
import extra/term_ui as ui
import extra/tui { Style }
import ./app { App }
import ./form { Field }
import ./keys

const width: ui.Length = :fixed(76)

pub fn show(edit state: App) {
  dialog = state.dialog else return
  match dialog {
    :settings => settings(edit state)
    :help => help(edit state)
    :report => report(edit state)
    :confirm_quit => confirm_quit(edit state)
  }
}

fn settings(edit state: App) {
  ui.dialog("settings", "Settings", width: width, () => {
    for field in Field.all {
      ui.row(() => {
        ui.label(field.title, width: :fixed(24))
        if ui.text_input(
          field.name,
          edit state.form.typed[Int(field)],
          placeholder: field.hint,
          max_rows: 4,
        ) {
          state.apply_form()
        }
      })
    }

    ui.separator()
    ui.text(
      "Lengths are in millimeters. Each row of the table is the highest voltage that it covers and the smallest gap, as in: 15, 1; 60, 2.5",
      style: Style { dim: true },
    )
    ui.text(
      "The peak current is the whole module's, in amperes, and the rating is in amperes per millimeter of width. With both blank, current isn't checked.",
      style: Style { dim: true },
    )
    if not state.form.error.is_empty() { ui.text(state.form.error, style: Style { color: :red }) }
    ui.label("Tab next field  Enter apply  Esc cancel", style: Style { dim: true })
    if ui.is_pressed(:escape) { state.dialog = none }
  })
}

fn help(edit state: App) {
  ui.dialog("help", "Keys (Esc closes this)", width: width, () => {
    ui.scroll("keys", height: :fit, () => {
      for line in keys.help.lines() { ui.label(line) }
    })

    if is_closed_by('?') { state.dialog = none }
  })
}

fn report(edit state: App) {
  ui.dialog("report", "Report (Esc closes this)", width: :percent(96), height: :percent(96), () => {
    lines = state.report_lines
    ui.scroll_list("lines", lines.value.size, index => ui.text(lines.value[index]))
    if is_closed_by('r') { state.dialog = none }
  })
}

// A dialog that's only for reading is also closed by the key that opened it.
fn is_closed_by(opener: Char) -> Bool {
  ui.is_pressed(:escape) or ui.is_pressed(:char('q')) or ui.is_pressed(:char(opener))
}

fn confirm_quit(edit state: App) {
  ui.dialog("quit", "Save your changes?", () => {
    if ui.is_pressed(:char('y'), help: "save") {
      (state.request, state.dialog) = (:save_and_quit, none)
    }

    if ui.is_pressed(:char('n'), help: "discard") { (state.request, state.dialog) = (:quit, none) }
    if ui.is_pressed(:escape, help: "go back") { state.dialog = none }
    ui.key_help()
  })
}
