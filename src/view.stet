// What the screen shows, and what each key does.
import unicode
import extra/term_ui as ui
import ./app { App }

// This runs again after every key, so change the state only inside a handler.
pub fn show(edit app: App) {
  ui.with_size((columns, _) => sounds_panel(edit app, columns))
  if ui.is_pressed(:char('q'), help: "quit") { ui.quit() }
  ui.key_help()
}

fn sounds_panel(edit app: App, width: Size) {
  ui.panel("Sounds", width: :fill, height: :fill, padding: (1, 0), () => {
    app.sound_cursor = ui.grid(
      "sounds",
      app.inventory.sounds.size,
      app.sound_cursor,
      tiles_across(app, width),
      at => ui.label(" {app.inventory.spelling(at)}"),
    )

    features = app.inventory.feature_names(app.sound_cursor)
    ui.text("{app.inventory.spelling(app.sound_cursor)}: {features.join(" ")}")
  })
}

// Returns how many of the widest sound fit across a panel.
fn tiles_across(app: App, panel_width: Size) -> ui.GridColumns {
  widest = app.inventory.sounds.map(sound => unicode.display_width(sound.spelling)).max() else 0

  // The border, padding and scrollbar take 5 columns, and each tile has 3 around its spelling.
  ((panel_width - 5) / (widest + 3)).clamp(1, 12)
}
