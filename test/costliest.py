#!/usr/bin/env python3
"""Checks that a language with large classes and long surroundings can still be read."""
import itertools

from largest import FIELDS, call, with_server

NAMES = "ABCDEFGHIJK"


def letters(number, count):
    """Letters that no other class has."""
    return [chr(0x20000 + 60 * number + at) for at in range(count)]


WORDS = ["a" * 18 + "".join(ending) for ending in itertools.product("bdfgklmnprstvwz", repeat=2)][:200]


def start(classes, changes, words):
    language = call("languages/start", details={"name": "Costly", "description": ""})
    usual = call("progress/of", id=language)["phonology"]["classes"]
    call("changes/set_classes", id=language, edited={"was": usual, "now": classes or usual})
    for fields in changes:
        call("changes/add", id=language, change=dict(zip(FIELDS, fields)))
    call("words/add", id=language, lines="\n".join(words))
    return language


def play():
    classes = [{"name": name, "members": " ".join(letters(number, 60))} for number, name in enumerate(NAMES)]
    classes.append({"name": "V", "members": " ".join(letters(len(NAMES), 59) + ["a"])})
    around = "V" * 18 + "x " + "V" * 17 + "y a"
    changes = [(f"Change {n}", " ".join(NAMES) + " a", "aaa", around, around) for n in range(5)]
    call("progress/of", id=start(classes, changes, WORDS))


if __name__ == "__main__":
    with_server(play)
