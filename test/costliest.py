#!/usr/bin/env python3
"""Checks that no way of writing a language makes it cost much more than an ordinary one.

Each part of a sound change is stretched to its limit in a few ways, and every mix of those is timed
against ordinary changes with as many words, so that the machine's speed doesn't matter.
"""
import itertools
import random
import time

from largest import CHANGES, FIELDS, call, make_words, with_server

MOST_TIMES_SLOWER = 20
NAMES = "ABCDEFGHIJK"


def letters(number, count):
    """Letters that no other class has."""
    return [chr(0x20000 + 60 * number + at) for at in range(count)]


MEMBERS = {
    "many letters": lambda number: " ".join(letters(number, 60)),
    "many digraphs": lambda number: " ".join("a" + letter for letter in letters(number, 40)),
}
SWAPS = {
    "every class": lambda number: (" ".join(NAMES) + " a", "aaa"),
    "near misses": lambda number: ("a ax aax aaax aaaax aaaaax aaaaaax", "a" * 40),
    "insertions": lambda number: ("", "aa"),
}
SURROUNDINGS = {
    "long patterns": "V" * 18 + "x " + "V" * 17 + "y a",
    "many patterns": " ".join(NAMES) + " Vx Vy Vz xV yV V",
}
WORDS = ["a" * 18 + "".join(ending) for ending in itertools.product("bdfgklmnprstvwz", repeat=2)][:200]


def start(classes, changes, words):
    language = call("languages/start", details={"name": "Costly", "description": ""})
    usual = call("progress/of", id=language)["phonology"]["classes"]
    call("changes/set_classes", id=language, edited={"was": usual, "now": classes or usual})
    for fields in changes:
        call("changes/add", id=language, change=dict(zip(FIELDS, fields)))
    call("words/add", id=language, lines="\n".join(words))
    return language


def start_costly(members, swap, surroundings):
    classes = [{"name": name, "members": MEMBERS[members](number)} for number, name in enumerate(NAMES)]
    classes.append({"name": "V", "members": " ".join(letters(len(NAMES), 59) + ["a"])})
    around = SURROUNDINGS[surroundings]
    return start(classes, [(f"Change {n}", *SWAPS[swap](n), around, around) for n in range(5)], WORDS)


def start_with_longest_forms():
    """Each order gives its own form, full of the longest sounds that the server will take."""
    for size in (120, 60, 30, *range(16, 0, -1)):
        classes = [{"name": NAMES[n], "members": letters(n, 1)[0] * size} for n in range(5)]
        changes = [(f"Change {n}", "", NAMES[n], "a", "") for n in range(5)]
        try:
            return start(classes, changes, [word[9:] for word in WORDS])
        except SystemExit as refusal:
            assert "changes/add was refused" in str(refusal) and "too long" in str(refusal), refusal


def costly_languages():
    yield "longest forms", start_with_longest_forms()
    for mix in itertools.product(MEMBERS, SWAPS, SURROUNDINGS):
        yield ", ".join(mix), start_costly(*mix)


def seconds_to_read(language):
    began = time.monotonic()
    call("progress/of", id=language)
    return time.monotonic() - began


def play():
    ordinary = start(None, [fields for fields, _, _ in CHANGES], make_words(random.Random(1)))
    for label, costly in costly_languages():
        for _ in range(3):  # Other work on this machine can slow one read.
            ratio = seconds_to_read(costly) / seconds_to_read(ordinary)
            if ratio <= MOST_TIMES_SLOWER:
                break
        print(f"{label}: {ratio:.1f} times as long")
        assert ratio <= MOST_TIMES_SLOWER


if __name__ == "__main__":
    with_server(play)
