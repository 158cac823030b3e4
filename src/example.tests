// Two languages for the tests. The first is the one in example/.
pub const sounds: Str = embed "../example/sounds.txt"
pub const words: Str = embed "../example/words.txt"

// This one's sounds fit in one row of the screen.
pub const small_sounds = """
  p  consonant labial stop
  b  consonant labial stop voiced
  m  consonant labial nasal voiced
  t  consonant stop
  d  consonant stop voiced
  sh consonant fricative
  a  voiced
  """

pub const small_words = """
  pata leaf
  bata child
  mata eye
  tap
  tab
  pasha river
  """
