// What the screen shows, and what each key does.
import extra/term_ui as ui
import extra/tui { Run, Style }
import ./app { App }
import ./change_view
import ./description { Description }
import ./display { muted }
import ./inventory { Choice, FeatureId, Inventory, SoundId, are_feature_names, reads_as }
import ./legible
import ./sound_view

const marked_style = Style { color: :green, bold: true }
const extra_style = Style { color: :yellow }
const why_extras = "They fit everything that the marked sounds share."

// This runs again after every key, so change the state only inside a handler.
pub fn show(edit app: App) {
  match copy app.screen {
    :overview => overview(edit app)
    :sound(opened) => sound_view.show(edit app, opened)
    :changes(effects) => change_view.show(edit app, effects)
  }

  // On the Changes screen q is a letter, and shouldn't lose her list if the line lacks the focus.
  if app.screen is not :changes(_) and ui.is_pressed(:char('q'), help: "quit") { ui.quit() }

  // The library handles Tab, and leaves it out of the help.
  ui.row(gap: 2, () => {
    tab = [Run { text: "tab", style: Style { bold: true } }, Run { text: " panel", style: muted }]
    ui.styled_text(tab, wraps: false, width: :fixed(9))
    ui.key_help()
  })
}

fn overview(edit app: App) {
  ui.with_size((columns, _) => ui.row(height: :fill, () => {
    left_width = min(features_width(app.inventory), columns / 2)
    features_panel(edit app, left_width)
    ui.column(width: :fill, () => {
      sounds_panel(edit app, columns - left_width)
      description_panel(app)
    })
  }))

  if app.description is not none {
    if ui.is_pressed(:char('u'), help: "use") { app.choose_description() }
    if ui.is_pressed(:char('x'), help: "unmark") { app.clear_marks() }
  }

  if ui.is_pressed(:char('a'), help: "mark all") { app.mark_shown() }
  if not app.chosen.is_empty() and ui.is_pressed(:char('c'), help: "clear") { app.clear_choices() }

  // With marks the help has no room for this key, so the Description panel's title names it.
  if ui.is_pressed(:char('s'), help: if app.description is none { "changes" } else { "" }) {
    for name in ["features", "sounds", "description"] {
      if ui.has_focus(name) { app.main_focus = name }
    }

    app.open_changes()
    ui.focus("line")
  }
}

// Leaves room for the border, a sign and a count around the longest name.
fn features_width(inventory: Inventory) -> Size { max(display.feature_width(inventory), 8) + 11 }

fn features_panel(edit app: App, width: Size) {
  // The list has every feature, and the cursor goes wherever the list puts it.
  claim before ui.list(count: count) { count == (old app).inventory.features.size }
  claim ui.list returned app.feature_cursor

  ui.panel("Features", width: :fixed(width), height: :fill, padding: (1, 0), () => {
    count = app.inventory.features.size
    shown = app.shown()
    app.feature_cursor = ui.list("features", count, app.feature_cursor, feature => {
      claim feature_row(feature: feature) called

      feature_row(app, feature, shown)
    })

    if count == 0 { return }
    feature = app.feature_cursor
    if ui.is_pressed(:char(' '), help: "choose +/-") { app.cycle_choice(feature) }
    if ui.is_pressed(:char('+')) { app.toggle_choice(Choice { feature, is_present: true }) }
    if ui.is_pressed(:char('-')) { app.toggle_choice(Choice { feature, is_present: false }) }
  })
}

// Ends with how many of the sounds that are shown have the feature.
fn feature_row(app: App, feature: FeatureId, shown: [SoundId]) {
  count = shown.count(sound => app.inventory.sounds[sound].has(feature))
  choice = app.choice_for(feature)
  style = match choice {
    some(made) => Style { color: if made.is_present { :green } else { :red }, bold: true }
    none => Style { dim: count == 0 }
  }

  name = display.feature(app.inventory, feature)
  ui.row(gap: 1, () => {
    ui.label("{choice?.sign() else " "} {name}", style, width: :fill)
    ui.label("{count}", muted)
  })
}

fn sounds_panel(edit app: App, width: Size) {
  // Only sounds that fit her choices are drawn, and the keys act on the one under the cursor.
  claim before sound_tile(state, sound) { state.shown().has(sound) }
  claim before App.toggle_mark(state, sound) { state.sound_at_cursor() == sound }
  claim before App.open(state, sound) { state.sound_at_cursor() == sound }

  // The grid has a place for each of them, and the cursor goes wherever the grid puts it.
  claim before ui.grid(count: count) { count == (old app).shown().size }
  claim ui.grid returned app.sound_cursor

  shown = app.shown()
  title = "Sounds: {shown.size} of {app.inventory.sounds.size}"
  ui.panel(title, width: :fill, height: :fill, padding: (1, 0), () => {
    if app.chosen.is_empty() {
      ui.label("Choose features to narrow these.", muted)
    } else {
      ui.text(app.inventory.notation(app.chosen), Style { bold: true })
    }

    ui.separator()
    across = tiles_across(app.inventory, width)
    app.sound_cursor = ui.grid("sounds", shown.size, app.sound_cursor, across, at => {
      claim sound_tile(sound: shown[at]) called

      sound_tile(app, shown[at])
    })

    if app.sound_at_cursor() is some(sound) {
      name = display.sound(app.inventory, sound)
      features = display.features_of(app.inventory, sound)
      ui.column(height: :at_most(3), () => ui.text("{name}: {features}"))
      if ui.is_pressed(:char(' '), help: "mark") { app.toggle_mark(sound) }
      if ui.is_pressed(:enter, help: "open") { app.open(sound) }
    } else {
      ui.text("No sound fits all of those features.")
    }
  })
}

fn sound_tile(app: App, sound: SoundId) {
  claim ui.label.calls.size == 1
  claim before ui.label(tile, _, _, _, _) {
    mark = if app.description?.marked is some(marked) and marked.has(sound) {
      "●"
    } else if app.description?.extras is some(extras) and extras.has(sound) {
      "○"
    } else {
      " "
    }

    tile == mark + legible.text(app.inventory.sounds[sound].spelling)
  }

  name = display.sound(app.inventory, sound)
  if app.is_marked(sound) {
    ui.label("●{name}", marked_style)
  } else if app.is_extra(sound) {
    ui.label("○{name}", extra_style)
  } else {
    ui.label(" {name}")
  }
}

// Returns how many of the widest sound fit across a panel.
fn tiles_across(inventory: Inventory, panel_width: Size) -> ui.GridColumns {
  // The border, padding and scrollbar take 5 columns, and each tile has 3 around its name.
  ((panel_width - 5) / (display.sound_width(inventory) + 3)).clamp(1, 12)
}

fn description_panel(app: App) {
  claim before description_text(inventory, current) {
    inventory == app.inventory.value and current == app.description
  }

  claim app.description is none or description_text called

  title = if app.description is none {
    "Description"
  } else {
    "Description (s changes these sounds)"
  }

  ui.panel(title, height: :percent(40), padding: (1, 0), () => {
    if app.description is some(current) {
      ui.scroll("description", () => description_text(app.inventory, current))
    } else {
      ui.text("Mark sounds to find the fewest features that describe them.", muted)
    }
  })
}

// Says that the line is one of those that tell the truth about the description.
spec fn is_true_of(line: [u8], inventory: Inventory, current: Description) -> Bool {
  reads_as(line, inventory.features, current.choices)
    or (current.is_shortest and line == verdict(current) + ", the fewest possible.")
    or line == "● Marked: " + listed(inventory, current.marked)
    or (not current.extras.is_empty()
      and (line == "○ Unavoidable extras: " + listed(inventory, current.extras)
        or line == why_extras))
}

spec fn verdict(current: Description) -> [u8] {
  fit = if current.extras.is_empty() { "Exact. " } else { "Not exact. " }
  fit + current.choices.size.with_noun("feature", "features")
}

spec fn listed(inventory: Inventory, sounds: [SoundId]) -> [u8] {
  sounds
    .map(sound => if sound < inventory.sounds.size {
      legible.text(inventory.sounds[sound].spelling).bytes
    } else {
      []
    })
    .join(" ")
}

fn description_text(inventory: Inventory, current: Description) {
  proved require are_feature_names(inventory.features)

  // Each line is true.
  claim before ui.text(line, _, _, _) { is_true_of(line, inventory, current) }
  claim before ui.spinner(line) {
    not current.is_shortest and line == verdict(current) + " so far. Looking for fewer…"
  }

  // The verdict, the description, the marks and any extras are never left out.
  claim if current.is_shortest {
    any ui.text(line, _, _, _) returned _ { line == verdict(current) + ", the fewest possible." }
  } else {
    ui.spinner called
  }

  claim any ui.text(line, _, _, _) returned _ {
    reads_as(line, inventory.features, current.choices)
  }

  claim any ui.text(line, _, _, _) returned _ {
    line == "● Marked: " + listed(inventory, current.marked)
  }

  claim current.extras.is_empty() or any ui.text(line, _, _, _) returned _ {
    line == "○ Unavoidable extras: " + listed(inventory, current.extras)
  }

  // The verdict comes first, so that a long description can't push it out of sight.
  size = current.choices.size.with_noun("feature", "features")
  fit = if current.extras.is_empty() { "Exact" } else { "Not exact" }
  if current.is_shortest {
    ui.text("{fit}. {size}, the fewest possible.")
  } else {
    ui.spinner("{fit}. {size} so far. Looking for fewer…")
  }

  ui.text(inventory.notation(current.choices), Style { bold: true })
  if not current.extras.is_empty() {
    ui.text("○ Unavoidable extras: {names(inventory, current.extras)}", extra_style)
    ui.text(why_extras, muted)
  }

  ui.text("● Marked: {names(inventory, current.marked)}", marked_style)
}

fn names(inventory: Inventory, sounds: [SoundId]) -> Text {
  claim result == listed(inventory, sounds)

  sounds.map(sound => display.sound(inventory, sound)).join(" ")
}
