import io
import system { FakeDisk }
import ./driver { Screen, escape, right, save }

with Fs, Disk, FileInfo, FileControl = FakeDisk.new()

test "the steps in README.md run as shown" {
  var screen = Screen("\t {right} ")
  screen.finish_search()
  expect screen.panel("Description")[2] == "[+labial +stop]"
  screen.press("{right} ")
  expect screen.panel("Description").has("○ Unavoidable extras: d")
  screen.press("\r")
  expect screen.panel("t ~ d").has("tala star ~ dala valley")
  screen.press(escape)
  screen.press("xsh > 0\r{save}")
  expect screen.panel("Words changed").has("hasu → asu smoke")
  screen.press(escape)
  screen.press("q")
  expect screen.session.has_quit() and io.read_text("changed-1.txt").lines().has("asu smoke")
}
