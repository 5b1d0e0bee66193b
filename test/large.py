#!/usr/bin/env python3
"""Takes the built program, $PROGRAM, through a very large release, and prints how long that takes.

Every message is alike and has changed, which is the most work for the ranking. One is a long text.
"""
import fcntl
import json
import os
import pty
import random
import select
import struct
import subprocess
import termios
import time

COUNT = 50_000
LONG_WORDS = 20_000

choose = random.Random(1).choice
vocabulary = [f"word{letter}{other}" for letter in "abcdefghij" for other in "abcdefghij"]
ids = [f"offer.{n}" for n in range(COUNT)]
old = {id: f"Hello {{name}}, your offer ends in {n} days" for n, id in enumerate(ids)}
new = {id: f"Hello {{name}}, your offer ends in {COUNT + n} days" for n, id in enumerate(ids)}
french = {id: f"{{name}}, votre offre finit dans {n} jours" for n, id in enumerate(ids)}
terms = [choose(vocabulary) for _ in range(LONG_WORDS)]
old["terms"] = " ".join(terms)
new["terms"] = " ".join(choose(vocabulary) if n % 10 == 0 else word for n, word in enumerate(terms))
french["terms"] = "mot " * LONG_WORDS
for name, catalog in [("old", old), ("new", new), ("fr", french)]:
    with open(f"{name}.json", "w") as file:
        json.dump(catalog, file)

command = [os.environ["PROGRAM"], "old.json", "new.json", "fr.json", "out.json"]
keyboard, terminal = pty.openpty()
fcntl.ioctl(terminal, termios.TIOCSWINSZ, struct.pack("4H", 24, 80, 0, 0))
program = subprocess.Popen(command, stdin=terminal, stdout=terminal)
os.close(terminal)


def press(step, keys, expected):
    start = time.monotonic()
    os.write(keyboard, keys)
    output = b""
    while expected not in output:
        assert select.select([keyboard], [], [], 60)[0], f"{step}: it didn't show {expected}"
        output += os.read(keyboard, 1 << 16)
    print(f"{step}: {time.monotonic() - start:.2f} s")


try:
    press("start", b"", b"offer.0 (stale)")
    press("borrow and approve", b"1\r", b"offer.1 (stale)")
    press("ten rows down", b"\x1b[B" * 10, b"offer.11 (stale)")
    press("the long text", b"\x1b[F", b"terms (stale)")
    press("keep it", b"k", b"offer.1 (stale)")
    press("save and quit", b"q", b"Saved out.json")
    assert program.wait(60) == 0
finally:
    program.kill()

with open("out.json") as file:
    assert json.load(file)["words_waiting"] == 7 * (COUNT - 1)

subprocess.run(command + ["--export", "shipped.json"], check=True)
with open("shipped.json") as file:
    assert json.load(file) == {
        "offer.0": f"{{name}}, votre offre finit dans {COUNT} jours",
        "terms": french["terms"],
    }
