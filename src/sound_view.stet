// The screen for an opened sound: its neighbors, and the selected one's differences and word pairs.
import extra/term_ui as ui
import extra/tui { Run, Style }
import ./app { App, OpenSound }
import ./contrasts { Neighbor }
import ./display { muted }
import ./inventory { Inventory, SoundId, are_feature_names, reads_as }
import ./legible
import ./lexicon { Pair }

const contrast_style = Style { color: :yellow, bold: true, underline: true }
const bar_width = 8

pub fn show(edit app: App, opened: OpenSound) {
  name = display.sound(app.inventory, opened.sound)
  features = display.features_of(app.inventory, opened.sound)
  ui.panel("Sound {name}", height: :at_most(7), padding: (1, 0), () => {
    ui.text(summary(app, opened), Style { bold: true })
    ui.text(if features.is_empty() { "It has none of the features." } else { features })
  })

  neighbors_panel(edit app, opened)
  if opened.neighbors.get(app.neighbor_cursor) is some(neighbor) {
    pairs_panel(app, opened.sound, neighbor)
    if ui.is_pressed(:enter, help: "open neighbor") {
      app.open(neighbor.sound)
      ui.focus("neighbors")
    }
  }

  if ui.is_pressed(:escape, help: "back") {
    app.back_to_overview()
    ui.focus("sounds")
  }
}

// Names the contrasts that the words depend on most, since those needn't be the nearest.
fn summary(app: App, opened: OpenSound) -> Text {
  if app.lexicon.words.is_empty() { return "No words are loaded, so there are no pairs to find." }
  total = opened.neighbors.sum(neighbor => neighbor.pairs.size)
  if total == 0 {
    return "No two words differ only by having another sound in its place."
  }

  counts = opened.neighbors.map(neighbor => (neighbor.sound, neighbor.pairs.size))
  busiest = counts.filter(((_, count)) => count > 0).sorted_by(((_, count)) => -count)
  named = busiest.first_items(4)
    .map(((sound, count)) => "{display.sound(app.inventory, sound)} ({count})")
  "It tells apart {total.with_noun("pair", "pairs")} of words. Top contrasts: {named.join(", ")}."
}

fn neighbors_panel(edit app: App, opened: OpenSound) {
  // The table has a row for every neighbor, and the cursor goes wherever the table puts it.
  claim before ui.table_list(count: count) { count == opened.neighbors.size }
  claim ui.table_list returned app.neighbor_cursor

  most_pairs = opened.neighbors.map(neighbor => neighbor.pairs.size).max() else 0
  columns = [
    ui.TableColumn { title: "Sound", width: :fixed(max(display.sound_width(app.inventory), 5)) },
    ui.TableColumn { title: "Distance", width: :fixed(8), align: :right },
    ui.TableColumn { title: "Pairs", width: :fixed(6), align: :right },
    ui.TableColumn { title: "", width: :fixed(bar_width) },
    ui.TableColumn { title: "Differs by" },
  ]

  ui.panel("Neighbors, nearest first", height: :fill, padding: (1, 0), () => {
    count = opened.neighbors.size
    app.neighbor_cursor = ui.table_list(
      "neighbors",
      columns,
      count,
      app.neighbor_cursor,
      (row, column) => {
        claim neighbor_cell(neighbor: opened.neighbors[row], column: column) called

        neighbor_cell(app.inventory, opened.neighbors[row], column, most_pairs)
      },
    )
  })
}

fn neighbor_cell(inventory: Inventory, neighbor: Neighbor, column: Size, most_pairs: Size) {
  claim ui.label.calls.size == 1
  claim before ui.label(cell, _, _, _, _) {
    match column {
      0 => cell == legible.text(inventory.sounds[neighbor.sound].spelling)
      1 => cell == signed_decimal(neighbor.differences.size)
      2 => cell == signed_decimal(neighbor.pairs.size)
      3 => true
      else => cell == differences_text(inventory, neighbor)
    }
  }

  count = neighbor.pairs.size
  match column {
    0 => ui.label(display.sound(inventory, neighbor.sound), Style { bold: true })
    1 => ui.label("{neighbor.differences.size}", align: :right)
    2 => ui.label("{count}", Style { dim: count == 0 }, align: :right)
    3 => ui.label(bar(count, most_pairs), Style { color: :yellow })
    else => ui.label(differences_text(inventory, neighbor))
  }
}

fn differences_text(inventory: Inventory, neighbor: Neighbor) -> Text {
  claim neighbor.differences.is_empty()
    or not are_feature_names(inventory.features)
    or reads_as(result, inventory.features, neighbor.differences)

  if neighbor.differences.is_empty() { return "nothing: they have the same features" }
  inventory.notation(neighbor.differences)
}

// Each cell is one pair, until the longest bar would be too wide.
fn bar(count: Size, most: Size) -> Text {
  "■".repeat((count * bar_width).ceil_div(max(most, bar_width)))
}

fn pairs_panel(app: App, sound: SoundId, neighbor: Neighbor) {
  // The list has an item for the differences, and one for every pair.
  claim before ui.scroll_list(count: count) { count == 1 + neighbor.pairs.size }
  claim ui.scroll_list called

  first = display.sound(app.inventory, sound)
  second = display.sound(app.inventory, neighbor.sound)
  count = neighbor.pairs.size
  title = "{first} ~ {second}: {count.with_noun("word pair", "word pairs")}"
  ui.panel(title, height: :percent(35), padding: (1, 0), () => {
    // Each contrast's list has its own name, so that it starts at the top. Its first item has the
    // differences in full, since the neighbor's row may be cut short.
    ui.scroll_list("pairs {sound} {neighbor.sound}", 1 + count, item => {
      claim if item > 0 {
        pair_row(pair: neighbor.pairs[item - 1]) called
      } else {
        any ui.text(line) returned _ {
          line == second + " differs by " + differences_text(app.inventory, neighbor)
        }
      }

      if item > 0 { return pair_row(app, neighbor.pairs[item - 1]) }
      ui.text("{second} differs by {differences_text(app.inventory, neighbor)}")
      if count == 0 {
        ui.text("No two words differ only by one {first} in place of {second}.", muted)
      }
    })
  })
}

fn pair_row(app: App, pair: Pair) {
  ui.row(gap: 1, () => {
    ui.styled_text(word_runs(app, pair.first, pair.position), width: :fill)
    ui.label("~", muted)
    ui.styled_text(word_runs(app, pair.second, pair.position), width: :fill)
  })
}

// Returns the word as she wrote it, with the sound at `position` picked out, and then its meanings.
fn word_runs(app: App, sounds: [SoundId], position: Size) -> List<Run> {
  word = app.lexicon.words[sounds]
  var start = 0, end = 0
  for sound in sounds[..position + 1] {
    start = word.spelling.skip(end, ".")
    end = start + app.inventory.spelling(sound).size
  }

  (before, picked_out, after) = display.word_around(word, start, end)
  [
    Run { text: before },
    Run { text: picked_out, style: contrast_style },
    Run { text: after },
    display.meanings(word),
  ]
}
