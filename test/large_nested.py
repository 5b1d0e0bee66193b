#!/usr/bin/env python3
"""Exports a very large nested release with plural keys and notes, by the built program, $PROGRAM."""
import json
import os
import subprocess
import time

COUNT = 20_000


def screen(n, texts):
    return {"title": f"Title {n}", "tips": [f"Tip {n}", {"text": "More"}]} | {
        f"files_{form}": "{{count}} " + text for form, text in texts.items()
    }


note = {"@title": {"description": "At the top"}}
source = {f"screen{n}": screen(n, {"one": "file", "other": "files"}) | note for n in range(COUNT)}
forms = {"one": "plik", "few": "pliki", "many": "plików", "other": "pliku"}
polish = {"@@locale": "pl"} | {f"screen{n}": screen(n, forms) for n in range(COUNT)}
del polish["screen0"]["tips"][1]
for name, catalog in [("en", source), ("pl", polish)]:
    with open(f"{name}.json", "w") as file:
        json.dump(catalog, file)

start = time.monotonic()
report = subprocess.check_output(
    [os.environ["PROGRAM"], "en.json", "en.json", "pl.json", "out.json"]
    + ["--plurals", "one,few,many,other", "--export", "shipped.json"],
    text=True,
)
print(f"export: {time.monotonic() - start:.2f} s")
assert report == (
    f"Exported {7 * COUNT - 2:,} translations, and held back 1 in unfinished lists. "
    "1 word waiting in 1 message.\n"
), report

# Comparing them as text checks the order too.
del polish["screen0"]["tips"]
with open("shipped.json") as file:
    assert json.dumps(json.load(file)) == json.dumps(polish)

# The next release moves every screen. Only the titles and the first tips have wordings of their own.
with open("moved.json", "w") as file:
    json.dump({"screens": source}, file)

start = time.monotonic()
subprocess.run(
    [os.environ["PROGRAM"], "en.json", "moved.json", "pl.json", "out.json"]
    + ["--plurals", "one,few,many,other", "--export", "shipped.json"],
    check=True,
)
print(f"export after moving: {time.monotonic() - start:.2f} s")
titles = {f"screen{n}": {"title": f"Title {n}"} for n in range(COUNT)}
with open("shipped.json") as file:
    assert json.load(file) == {"@@locale": "pl", "screens": titles}
