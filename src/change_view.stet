// The Changes screen: a line to type a change in, the list of changes, and what they do.
import extra/term_ui as ui
import extra/tui { Run, Style }
import ./app { App }
import ./change { Change, Fate }
import ./display { muted }
import ./effects { Effects, Outcome }
import ./input_marks
import ./inventory { Inventory, SoundId }
import ./legible
import ./saving

const new_style = Style { bold: true }
const stuck_style = Style { color: :yellow }
const refused_style = Style { color: :red }

pub fn show(edit app: App, effects: Effects) {
  line_panel(edit app)

  // The lists forget how they were scrolled whenever a change is added or taken back.
  ui.component("{app.changes.size}", () => {
    ui.row(height: :weighted(2), () => {
      changes_panel(app)
      sounds_panel(app, effects)
    })

    ui.row(height: :weighted(3), () => {
      words_panel(app, effects)
      groups_panel(app, effects)
    })
  })

  if app.last_save is some(report) {
    ui.text(save_text(report), if report is :saved(_, _) { new_style } else { refused_style })
  }

  if ui.is_pressed(:char('s'), mods: :ctrl, help: "save words") { app.save() }
  if ui.is_pressed(:char('r'), mods: :ctrl, help: "take back the last change") {
    app.take_back_change()
    ui.focus("line")
  }

  if ui.is_pressed(:escape, help: "back") {
    app.back_to_overview()
    ui.focus(app.main_focus)
  }
}

fn save_text(report: saving.Report) -> Text {
  match report {
    :saved(name, 0) => "Saved as {name}."
    :saved(name, count) => {
      "Saved as {name}. {count.with_noun("word")} with no sounds left went into comments."
    }
    :no_changes => "Not saved: there are no changes in the list."
    :no_words => "Not saved: no words are loaded."
    :no_sounds_left => "Not saved: no words have any sounds left."
    :failed(reason) => "Not saved: can't write {reason}"
    :unsure(name, reason) => "Perhaps not saved as {name}, so save again. {reason}"
  }
}

fn line_panel(edit app: App) {
  ui.panel("New change", height: :at_most(7), padding: (1, 0), () => {
    ui.row(() => {
      ui.label(input_marks.in_front(app.line))
      if ui.text_input("line", edit app.line) { app.add_change() }
    })

    if app.refusal is some(reason) {
      ui.text("Not added: {display.typed(reason)}", refused_style)
    } else {
      ui.label("Type TARGET > RESULT, or TARGET > RESULT / BEFORE _ AFTER, and press Enter.", muted)
    }

    if input_marks.repeated_line(app.line) is some(line) { ui.text("With its marks: {line}") }
  })
}

fn changes_panel(app: App) {
  // Here and in the other panels, the list has a place for every item, and each draws its own.
  claim before ui.scroll_list(count: count) { count == app.changes.size }
  claim ui.scroll_list called

  count = app.changes.size
  ui.panel("Changes: {count}", width: :fill, padding: (1, 0), () => {
    ui.scroll_list("changes", count, follows_end: true, at => {
      claim any ui.text(line) returned _ {
        line == signed_decimal(at + 1) + ". " + legible.text(app.changes[at].line)
      }

      ui.text("{at + 1}. {display.typed(app.changes[at].line)}")
    })
  })
}

fn sounds_panel(app: App, effects: Effects) {
  claim before ui.scroll_list(count: count) { count == effects.selected.size }
  claim effects.selected.is_empty() or ui.scroll_list called

  ui.panel("Sounds in the last change", width: :fill, padding: (1, 0), () => {
    if effects.selected.is_empty() {
      ui.text(why_no_sounds(app.inventory, app.changes.last()?.change), muted)
    } else {
      ui.scroll_list("selected", effects.selected.size, at => {
        claim fate_row(sound: effects.selected[at].0, fate: effects.selected[at].1) called

        (sound, fate) = effects.selected[at]
        fate_row(app.inventory, sound, fate)
      })
    }
  })
}

fn why_no_sounds(inventory: Inventory, last: Change?) -> Text {
  match last?.action {
    none => "There are no changes yet."
    some(:insert(sound)) => "{display.sound(inventory, sound)} is inserted."
    some(:delete(_) | :replace(_, _)) => "TARGET selects no sound."
  }
}

fn fate_row(inventory: Inventory, sound: SoundId, fate: Fate) {
  style = if fate is :no_match | :several(_) { stuck_style } else { Style {} }
  ui.text(fate_text(inventory, sound, fate), style)
}

fn fate_text(inventory: Inventory, sound: SoundId, fate: Fate) -> Text {
  name = display.sound(inventory, sound)
  match fate {
    :deleted => "{name} is deleted"
    :becomes(other) => "{name} → {display.sound(inventory, other)}"
    :fits_already => "{name} stays: it fits already"
    :no_match => "{name} stays: no sound matches"
    :several(candidates) => {
      names = candidates.map(other => display.sound(inventory, other))
      "{name} stays: its candidates are {names.join(", ")}"
    }
  }
}

fn words_panel(app: App, effects: Effects) {
  claim before ui.scroll_list(count: count) { count == effects.changed.size }
  claim ui.scroll_list called

  count = effects.changed.size
  title = "Words changed: {count} of {app.lexicon.words.size}"
  ui.panel(title, width: :fill, padding: (1, 0), () => {
    if app.lexicon.words.is_empty() { ui.text("No words are loaded.", muted) }
    ui.scroll_list("words", count, at => {
      claim word_row(outcome: effects.changed[at]) called

      word_row(app, effects.changed[at])
    })
  })
}

fn word_row(app: App, outcome: Outcome) {
  word = app.lexicon.words[outcome.before]
  ui.styled_text([
    Run { text: "{display.word(word)} → " },
    Run { text: display.changed_word(app.inventory, outcome.after), style: new_style },
    display.meanings(word),
  ])
}

// Each word is an item of its own, so that a huge group is only laid out as far as it's in view.
fn groups_panel(app: App, effects: Effects) {
  claim before ui.scroll_list(count: count) { count == effects.alike.size }
  claim ui.scroll_list called

  ui.panel("Groups that sound alike: {effects.group_count}", width: :fill, padding: (1, 0), () => {
    ui.scroll_list("groups", effects.alike.size, at => {
      claim member_row(outcome: effects.alike[at], is_first: effects.starts_group(at)) called

      member_row(app, effects.alike[at], effects.starts_group(at))
    })
  })
}

// A group's first word has the way that they all sound now above it.
fn member_row(app: App, outcome: Outcome, is_first: Bool) {
  if is_first {
    ui.text(display.changed_word(app.inventory, outcome.after), new_style)
  }

  word = app.lexicon.words[outcome.before]
  ui.row(() => {
    ui.label("← ", muted, width: :fixed(2))
    ui.styled_text([Run { text: display.word(word) }, display.meanings(word)], width: :fill)
  })
}
