// A Session runs the view with no terminal.
import ./sound_file

const right = "\x1b[C"

const sample_sounds = """
  p  consonant labial stop
  b  consonant labial stop voiced
  m  consonant labial nasal voiced
  t  consonant stop
  d  consonant stop voiced
  sh consonant fricative
  a  voiced
  """

fn sample_app() -> App { App.new(sound_file.parse(sample_sounds)) }

fn render(edit session: ui.Session, edit state: App) -> Text {
  session.render((edit provider) => with ui.View = edit provider { show(edit state) }).text()
}

// Returns the text on the screen after each group of keys is typed, with runs of spaces closed up.
fn screen_after(groups: [Str]) -> Text {
  var state = sample_app(), session = ui.Session.new((80, 24))
  for keys in groups {
    session.send_keys(keys)
    _ = render(edit session, edit state)
  }

  render(edit session, edit state).lines().map(line => line.words().list().join(" ")).join("\n")
}

test "the screen shows the sounds, and the features of the one under the cursor" {
  expect screen_after([]).contains("p b m t d sh a")
  expect screen_after([]).contains("p: consonant labial stop")
  expect screen_after([right, right]).contains("m: consonant labial voiced nasal")
}
