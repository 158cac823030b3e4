#!/usr/bin/env python3
"""Runs the built program, PROGRAM, on languages far larger than anyone invents."""
import fcntl
import os
import pty
import random
import re
import select
import struct
import subprocess
import termios
import time

TIME_LIMIT = 30
CONTROL_SEQUENCE = re.compile(rb"\x1b\[[0-9;?<>]*[A-Za-z]")


class Program:
    def __init__(self, sounds, words):
        for name, lines in [("sounds.txt", sounds), ("words.txt", words)]:
            with open(name, "w") as file:
                file.write("\n".join(lines))
        self.terminal, child_end = pty.openpty()
        fcntl.ioctl(child_end, termios.TIOCSWINSZ, struct.pack("HHHH", 30, 100, 0, 0))
        self.process = subprocess.Popen(
            [os.environ["PROGRAM"], "sounds.txt", "words.txt"],
            stdin=child_end,
            stdout=child_end,
            env={**os.environ, "TERM": "xterm-256color"},
        )
        os.close(child_end)

    def __enter__(self):
        return self

    def __exit__(self, *_):
        self.process.kill()
        self.process.wait()

    def read(self):
        if not select.select([self.terminal], [], [], 0.05)[0]:
            return b""
        try:
            return os.read(self.terminal, 65536)
        except OSError:  # The program has closed the terminal.
            return b""

    def expect(self, keys, text):
        """Types the keys, and waits until the text is drawn."""
        os.write(self.terminal, keys.encode())
        start, output = time.monotonic(), b""
        wanted = text.replace(" ", "").encode()
        while wanted not in CONTROL_SEQUENCE.sub(b"", output).replace(b" ", b""):
            assert time.monotonic() - start < TIME_LIMIT, f"never drew {text}: {output[-3000:]}"
            output += self.read()
        print(f"{time.monotonic() - start:5.2f} s  {text}")

    def save(self, name):
        """Saves, and returns the lines of the new file, which it then removes."""
        before = set(os.listdir())
        self.expect("\x13", f"Saved as {name}.")
        assert set(os.listdir()) == before | {name}
        with open(name) as file:
            lines = file.read().splitlines()
        os.remove(name)
        return lines

    def quit(self):
        os.write(self.terminal, b"q")
        start = time.monotonic()
        while self.process.poll() is None:
            assert time.monotonic() - start < TIME_LIMIT, "it didn't quit"
            self.read()
        assert self.process.returncode == 0


def arbitrary_sounds(spellings, feature_count):
    return [
        " ".join([spelling] + [f"{random.choice('+-')}f{n}" for n in range(feature_count)])
        for spelling in spellings
    ]


def many_words():
    consonants = [first + second for first in "ptkbdgmnszfvlrjcxq" for second in ["", *"hwy'012"]]
    vowels = list("aeiou")
    words = {
        tuple(random.choice(group) for group in [vowels, consonants] * random.randint(1, 4))
        for _ in range(200_000)
    }
    pair_count = sum(
        word[:at] + (other,) + word[at + 1 :] in words
        for word in words
        for at, sound in enumerate(word)
        if sound == "a"
        for other in "eiou"
    )
    lines = ["".join(word) + " a meaning" for word in sorted(words)]
    with Program(arbitrary_sounds(vowels + consonants, 40), lines) as program:
        program.expect("", "Sounds: 149 of 149")
        program.expect("\t ", "the fewest possible")
        program.expect("\r", f"It tells apart {pair_count:,} pairs")
        program.expect("\x1b", "Features")
        program.expect("s\x150 > e / _ #\r", "e is inserted.")
        saved = program.save("changed-1.txt")
        assert saved == ["# 1. 0 > e / _ #"] + [line.replace(" ", "e ", 1) for line in lines]
        program.expect("\x1b", "Features")
        program.quit()


def many_words_with_marks():
    acute, grave, want = "\u0301", "\u0300", "می\u200cخواهم"
    sounds = [f"{letter} consonant" for letter in "ptkmnsl"] + ["ɛ vowel", "ɔ vowel back"]
    sounds += [f"{acute} tone high", f"{grave} tone"]
    syllables = [c + v + tone for c in "ptkmnsl" for v in "ɛɔ" for tone in [acute, grave]]
    stems = sorted({"".join(random.choices(syllables, k=4)) for _ in range(80_000)})
    lines = [f"{stem}pɛ{tone} {want}" for stem in stems for tone in [acute, grave]]
    with Program(sounds, lines) as program:
        program.expect("", f"◌{acute} ◌{grave}")
        program.expect("\t\x1b[F\r", f"◌{acute} differs by [+high]")
        program.expect("\x0c", f"~ {stems[0]}pɛ{acute}")
        program.expect("\x1b", "Features")
        program.expect(f"s{acute} > {grave}\x0c", f"◌{acute} > {grave}")
        program.expect("\r\x0c", f"1. ◌{acute} > ◌{grave}")
        saved = program.save("changed-1.txt")
        assert saved == [f"# 1. {acute} > {grave}"] + [line.replace(acute, grave) for line in lines]


def a_search_that_would_take_hours():
    with Program(arbitrary_sounds([f"s{n}" for n in range(3000)], 300), []) as program:
        program.expect("", "Sounds: 3000 of 3000")
        program.expect("\t ", "Looking for fewer")
        time.sleep(0.5)
        program.expect("a", "0 features, the fewest possible")
        program.expect("x ", "Looking for fewer")
        program.quit()


def the_ends_of_long_lists():
    end = "\x1b[F"
    sounds = [f"s{n} plain" for n in range(3000)]
    sounds.append("far plain " + " ".join(f"f{n}" for n in range(3000)))
    with Program(sounds, ["s0 near", "far away"]) as program:
        program.expect("", "Sounds: 3001 of 3001")
        program.expect("\t" + end, "far: plain f0 f1")
        program.expect("\x1b[H\r" + end, "far differs by [+f0 +f1")
        program.expect("\t" + end, "+f2999]")
        program.quit()


def twenty_changes(word_count):
    """Each change but the last moves every word's first sound on by one letter."""
    firsts = "bcdfghjklmnpqrstvwxy"
    syllables = [consonant + vowel for consonant in firsts for vowel in "aeiou"]
    endings = set()
    while len(endings) < word_count // 2:
        endings.add("a" + "".join(random.choices(syllables, k=random.randint(1, 4))))
    endings = sorted(endings)
    sounds = [f"{letter} consonant is{letter}" for letter in firsts]
    sounds += [f"{letter} vowel is{letter}" for letter in "aeiou"]
    words = [f"{first}{ending} word{at}" for at, ending in enumerate(endings) for first in "by"]
    end, redraw, take_back = "\x1b[F", "\x0c", "\x12"
    with Program(sounds, words) as program:
        program.expect("", "Sounds: 25 of 25")
        program.expect("s", f"Words changed: 0 of {word_count}")
        for before, after in zip(firsts, firsts[1:]):
            change = f"[+is{before}] > [-is{before} +is{after}] / # _ [+vowel]"
            program.expect(f"{change}\r{redraw}", f"{before} → {after}")
        program.expect(f"0 > e / _ #\r{redraw}", "e is inserted.")
        program.expect(redraw, f"Groups that sound alike: {len(endings)}")
        last = endings[-1]
        program.expect(f"\t\t{end}{redraw}", f"y{last} → y{last}e word{len(endings) - 1}")
        program.expect(f"\t{end}{redraw}", f"← b{last} word{len(endings) - 1}")
        saved = program.save("changed-1.txt")
        assert saved[20:] == ["y" + word[1:].replace(" ", "e ") for word in words]
        program.expect(take_back + redraw, f"Words changed: {len(endings)} of {word_count}")
        program.expect(f"\x15[] > 0\r{redraw}", "∅")
        program.expect("\x1b", "Features")
        program.quit()


def many_names_that_are_taken():
    os.mkdir("changed-1.txt")
    os.symlink("words.txt", "changed-2.txt")
    os.symlink("../nowhere", "changed-3.txt")
    os.mkfifo("changed-4.txt")
    for number in range(5, 3000):
        open(f"changed-{number}.txt", "x").close()
    with Program(["p", "b", "a"], ["pa leaf"]) as program:
        program.expect("", "Sounds: 3 of 3")
        program.expect("sp > b\r", "p → b")
        assert program.save("changed-3000.txt") == ["# 1. p > b", "ba leaf"]
    with open("words.txt") as file:
        assert file.read() == "pa leaf"
    assert not os.path.exists("../nowhere")
    assert all(os.path.getsize(f"changed-{number}.txt") == 0 for number in range(5, 3000))


random.seed(1)
many_words()
many_words_with_marks()
a_search_that_would_take_hours()
the_ends_of_long_lists()
twenty_changes(20_000)
many_names_that_are_taken()
