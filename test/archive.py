#!/usr/bin/env python3
"""Surveys a made-up archive whose true pairs are known, and checks how many are found.

The built program is in $PROGRAM. An argument sets the number of articles.
"""
import os
import random
import re
import subprocess
import sys
import time
from pathlib import Path

TREES = ("cy", "en")
SECTIONS = [("newyddion", "news"), ("chwaraeon", "sport"), ("ysgolion", "schools"),
            ("hanes", "history"), ("llythyrau", "letters")]
MONTHS = [("ionawr", "january"), ("ebrill", "april"), ("mai", "may"), ("hydref", "october")]
rng = random.Random(1)


def word():
    return "".join(rng.choices("abcdefghilmnoprstuwy", k=rng.randint(4, 9)))


WORDS = ["y yn ac ar mae wedi".split() * 100 + [word() for _ in range(2000)],
         "the and of to is in".split() * 100 + [word() for _ in range(2000)]]
NAMES = [word().title() for _ in range(400)]


def article(number):
    """Returns the page in both languages. Half have no picture, and some facts get dropped."""
    picture = rng.choice([f"/photos/{number}.jpg"] * 4 + [f"/stock/{number % 20}.jpg"] + [None] * 5)
    pages = [f"<html><nav><a href=/{tree}/><img src=/logo.png></a></nav><h1>{word()}</h1>"
             + (f"<img src={picture}>" if picture else "") for tree in TREES]
    for _ in range(rng.randint(1, 12)):
        facts = rng.sample(NAMES, rng.randint(0, 1))
        facts += [str(rng.randrange(10 ** rng.randint(1, 4))) for _ in range(rng.randint(0, 1))]
        has_heading, size = rng.random() < 0.2, rng.randint(20, 80)
        for side in (0, 1):
            words = WORDS[side][:3] + rng.choices(WORDS[side], k=size + rng.randint(-8, 8))
            words += [fact for fact in facts if rng.random() < 0.95]
            pages[side] += f"<h2>{word()}</h2>" * has_heading + f"<p>{' '.join(words)}</p>\n"
    return pages


def write(path, text):
    Path(path).parent.mkdir(parents=True, exist_ok=True)
    Path(path).write_text(text)


def run(*arguments):
    """Returns the lines of each section that a command prints."""
    started = time.monotonic()
    output = subprocess.check_output([os.environ["PROGRAM"], *arguments], text=True)
    print(f"{arguments[0]}: {time.monotonic() - started:.1f} s")
    sections = [section.splitlines() for section in output.split("\n\n")[1:]]
    return {lines[0].split(" (")[0]: {line.strip() for line in lines[1:]} for lines in sections}


true_pairs, lone_pages, copies = set(), set(), set()
for number in range(int(sys.argv[1]) if len(sys.argv) > 1 else 5000):
    section, month, year = rng.choice(SECTIONS), rng.choice(MONTHS), rng.randint(1990, 2026)
    paths = [f"{TREES[side]}/{section[side]}/{year}/{month[side]}/{word()}.html" for side in (0, 1)]
    pages, side, fate = article(number), rng.randrange(2), rng.random()
    write(paths[side], pages[side])
    if fate < 0.15:
        lone_pages.add(paths[side])
    elif fate < 0.2:
        write(paths[1 - side], pages[side])
        copies.add(f"{paths[1 - side]} is a copy of {paths[side]}")
    else:
        write(paths[1 - side], pages[1 - side])
        true_pairs.add(" and ".join(paths))

report, pairs = run("survey", *TREES), run("pairs")
matched = pairs["Matched"]
wrong = len(matched - true_pairs) - len(copies)
sure, guessed = len(matched & true_pairs), len(pairs["Uncertain"] & true_pairs)
print(f"of {len(true_pairs)} true pairs, {sure} are sure and {guessed} uncertain; {wrong} wrong pairs "
      f"are sure and {len(pairs['Uncertain']) - guessed} uncertain")
assert wrong == 0
assert sure >= 0.8 * len(true_pairs) and sure + guessed >= 0.98 * len(true_pairs)
assert copies <= report["Untranslated pages"]
doubted = {page for pair in report["Uncertain pairs"] for page in pair.split(" and ")}
assert lone_pages <= report["Untranslated pages"] | doubted
assert pairs["Folder names"] == {" and ".join(names) for names in SECTIONS + MONTHS}

expected = set()
for pair in rng.sample(sorted(matched & true_pairs), 50):
    changed, partner = rng.sample(pair.split(" and "), 2)
    write(changed, Path(changed).read_text() + "<p>Eisteddfod</p>")
    os.utime(partner)
    expected.add(f"{changed} changed, but {partner} hasn't")
assert run("survey", *TREES)["Changed on one side only"] == expected

# Each of those is shown, with just its new paragraph.
shown = subprocess.check_output([os.environ["PROGRAM"], "changes"], text=True, timeout=30)
titles = [section.splitlines()[0] for section in shown.split("\n\n")]
assert sorted(titles) == sorted(
    "Changes to " + line.replace(" changed, but", ", for").removesuffix(" hasn't") for line in expected)
assert all(section.splitlines()[2:] == ["  + Eisteddfod"] for section in shown.split("\n\n"))


def put_issue(number):
    """Gives every page a sidebar with this issue's number."""
    for path in [path for tree in TREES for path in Path(tree).rglob("*.html")]:
        story = re.sub("^<div id=sidebar>.*?</div>", "", path.read_text())
        path.write_text(f"<div id=sidebar><p>Rhif {number}</p><img src=/{number}.jpg></div>{story}")


# A sidebar puts every waiting change in doubt. Naming it takes it out of them, even beside a new issue.
put_issue(412)
assert all("may not have" in line for line in run("survey", *TREES)["Changed on one side only"])
put_issue(413)
waiting = {line.replace(" changed,", " changed earlier,") for line in expected}
for names in ["sidebar", "promo,sidebar"]:
    assert run("survey", *TREES, "--ignore", names)["Changed on one side only"] == waiting
    assert subprocess.check_output([os.environ["PROGRAM"], "changes"], text=True, timeout=30) == shown
assert run("survey", *TREES, "--ignore", "")["Changed on one side only"] == waiting

# Pairs that are archived keep their changes, though other pages take their old paths.
archived = set()
for line in waiting:
    for page in re.findall(r"\S+\.html", line):
        write(page.replace(".html", "-old.html"), Path(page).read_text())
        write(page, f"<h1>{word()}</h1>")
    archived.add(line.replace(".html", "-old.html"))
assert run("survey", *TREES)["Changed on one side only"] == archived
