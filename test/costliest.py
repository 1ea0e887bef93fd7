#!/usr/bin/env python3
"""Checks that no way of writing a language makes it cost much more than an ordinary one.

Each part of a sound change is stretched to its limit in a few ways, and every mix of those is timed
against ordinary changes with as many words, so that the machine's speed doesn't matter.
"""
import itertools
import random
import time

from client import DETAILS, FIELDS, call, start_language, with_server
from largest import CHANGES, as_written, make_words

MOST_TIMES_SLOWER = 20

# A list with forms goes through its words once to check them, and once more as it's saved.
# It's tried on the language with the longest lines, and on one where every order always remains.
MOST_READS_FOR_A_LIST = 6
ADDED_WITH_FORMS = ("stress, longest forms", "stress, many digraphs, missed conditions")
NAMES = "ABCDEFGHIJK"


def letters(number, count):
    """Letters that no other class has."""
    return [chr(0x20000 + 60 * number + at) for at in range(count)]


MEMBERS = {
    "many letters": lambda number: " ".join(letters(number, 60)),
    "many digraphs": lambda number: " ".join("a" + letter for letter in letters(number, 40)),
}
SWAPS = {
    "every class": lambda number: (" ".join(NAMES) + " a", "aaa"),
    "near misses": lambda number: ("a ax aax aaax aaaax aaaaax aaaaaax", "a" * 40),
    "insertions": lambda number: ("", "aa"),
}
SURROUNDINGS = {
    "long patterns": "V" * 18 + "x " + "V" * 17 + "y a",
    "many patterns": " ".join(NAMES) + " Vx Vy Vz xV yV V",
}
# With stress on, these are tried with long patterns of conditions on both sides.
STRESSED_SWAPS = {
    "every class": SWAPS["every class"],
    "every vowel": lambda number: ("V[+] V[-]", "aaa"),
    "missed conditions": lambda number: ("a[+] aa[+] aaa[+] aaaa[+] aaaaa[+]", "a" * 40),
}
CONDITIONS = "V[-]" * 4 + "x V[+]V[-]y V[+] V[-]"
WORDS = ["a" * 18 + "".join(ending) for ending in itertools.product("bdfgklmnprstvwz", repeat=2)][:200]


def start_costly(members, swap, around, stress=None, shifts=0):
    classes = [{"name": name, "members": MEMBERS[members](number)} for number, name in enumerate(NAMES)]
    classes.append({"name": "V", "members": " ".join(letters(len(NAMES), 59) + ["a"])})
    changes = [(f"Change {n}", *swap(n), around, around) for n in range(5 - shifts)]
    changes += [(f"Shift {n}", "", "", "", "", "latin") for n in range(shifts)]
    return start_language(changes, stress, classes, WORDS)


def start_with_longest_forms(stress=None):
    """Each order gives its own form, full of the longest sounds that the server will take."""
    for size in (120, 60, 30, *range(16, 0, -1)):
        classes = [{"name": NAMES[n], "members": letters(n, 1)[0] * size} for n in range(5)]
        classes.append({"name": "V", "members": "a"})
        changes = [(f"Change {n}", "", NAMES[n], "a", "") for n in range(5)]
        try:
            return start_language(changes, stress, classes, [word[9:] for word in WORDS])
        except SystemExit as refusal:
            assert "changes/add was refused" in str(refusal) and "too long" in str(refusal), refusal


def costly_languages():
    yield "longest forms", start_with_longest_forms()
    for members, swap, around in itertools.product(MEMBERS, SWAPS, SURROUNDINGS):
        yield f"{members}, {swap}, {around}", start_costly(members, SWAPS[swap], SURROUNDINGS[around])

    yield "stress, longest forms", start_with_longest_forms("latin")
    for members, swap in itertools.product(MEMBERS, STRESSED_SWAPS):
        yield f"stress, {members}, {swap}", start_costly(members, STRESSED_SWAPS[swap], CONDITIONS, "latin")

    # One change leaves a long run of consonants, which each shift has to search for a vowel.
    yield "shifts", start_costly("many digraphs", lambda number: ("a", "xxx"), "", "latin", shifts=4)


def seconds_to_read(language):
    began = time.monotonic()
    call("progress/of", id=language)
    return time.monotonic() - began


def seconds_to_add_with_forms(language):
    """Adds this language's words to an empty copy of it, each with its first form."""
    progress = call("progress/of", id=language)
    phonology = progress["phonology"]
    changes = [[change.get(field) for field in FIELDS] for change in phonology["changes"]]
    copy = start_language(changes, phonology.get("stress"), phonology["classes"])
    lines = "\n".join(f"{entry['word']} > {entry['forms'][0]} {'m' * 60}" for entry in progress["entries"])
    revision = call("progress/of", id=copy)["revision"]
    began = time.monotonic()
    call("words/add_with_forms", id=copy, revision=revision, lines=lines)
    seconds = time.monotonic() - began
    call("languages/delete", id=copy, seen=DETAILS)
    return seconds


def check_list_with_forms(language):
    for _ in range(3):
        reads = seconds_to_add_with_forms(language) / seconds_to_read(language)
        if reads <= MOST_READS_FOR_A_LIST:
            break
    print(f"  adding its words with their forms: {reads:.1f} reads")
    assert reads <= MOST_READS_FOR_A_LIST


def play():
    ordinary = start_language(as_written(CHANGES), words=make_words(random.Random(1)))
    for label, costly in costly_languages():
        for _ in range(3):  # Other work on this machine can slow one read.
            ratio = seconds_to_read(costly) / seconds_to_read(ordinary)
            if ratio <= MOST_TIMES_SLOWER:
                break
        print(f"{label}: {ratio:.1f} times as long")
        assert ratio <= MOST_TIMES_SLOWER
        if label in ADDED_WITH_FORMS:
            check_list_with_forms(costly)
        call("languages/delete", id=costly, seen=DETAILS)  # An author has at most 30.


if __name__ == "__main__":
    with_server(play)
