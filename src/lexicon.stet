// A language's words.
import ./inventory { SoundId }

pub data Word { spelling: Text, meanings: List<Text> = [] }

// Words are keyed by their sounds, so those that sound alike are one word with several meanings.
pub data Lexicon { words: Map<List<SoundId>, Word> = Map() }
