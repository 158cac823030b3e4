// The language in example/, for any test that needs a real one.
pub const sounds: Str = embed "../example/sounds.txt"
pub const words: Str = embed "../example/words.txt"
