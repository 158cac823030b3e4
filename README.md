# Sounds That Go Together

A full-screen terminal program for exploring the sounds of an invented language.

    stet build -o tmp/sounds
    tmp/sounds example/sounds.txt example/words.txt
