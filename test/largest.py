#!/usr/bin/env python3
"""Takes the built server through the largest language, with five changes and 200 words,
first with stress off and then with it on.

Its words are added once by themselves, and once with their modern forms.
Every order, form and question is compared with a model that's written with regular expressions.
"""
import collections
import itertools
import random
import re
import time

from client import call, start_language, with_server

# Each change as the author writes it, and then as a pattern and what its matches become.
CHANGES = [
    (("Softening", "k", "ch", "", "i"), r"k(?=i)", {"k": "ch"}),
    (("Raising", "e o", "i u", "", ""), r"[eo]", {"e": "i", "o": "u"}),
    (("Voicing", "t k", "d g", "V", "V"), r"(?<=[aeiou])[tk](?=[aeiou])", {"t": "d", "k": "g"}),
    (("Loss", "i u", "", "C", "#"), r"(?<=[^aeiou])[iu]$", {"i": "", "u": ""}),
    (("Smoothing", "ai au", "e o", "", ""), r"a[iu]", {"ai": "e", "au": "o"}),
]

# In the model of a stressed language, the stressed vowel is a capital.
VOWEL, CONSONANT = "[aeiouAEIOU]", "[^aeiouAEIOU]"


def stress_latin(word):
    heavy = rf"{VOWEL}(?={CONSONANT}{{2,}}{VOWEL}{CONSONANT}*$)"
    third_last = rf"{VOWEL}(?=({CONSONANT}*{VOWEL}){{2}}{CONSONANT}*$)"
    pattern = heavy if re.search(heavy, word) else third_last
    return re.sub(pattern, lambda found: found[0].upper(), word.lower())


STRESSED_CHANGES = [
    (("Breaking", "e[+] o[+]", "ye we", "", ""), lambda word: word.replace("E", "yE").replace("O", "wE")),
    (("Voicing", "t k", "d g", "V[-]", "V"),
     lambda word: re.sub(rf"(?<=[aeiou])[tk](?={VOWEL})", lambda found: {"t": "d", "k": "g"}[found[0]], word)),
    (("Syncope", "V[-]", "", "V[+]C", "CV"),
     lambda word: re.sub(rf"(?<=[AEIOU]{CONSONANT})[aeiou](?={CONSONANT}{VOWEL})", "", word)),
    (("Loss", "i[-] u[-]", "", "", "#"), lambda word: re.sub("[iu]$", "", word)),
    (("Shift", "", "", "", "", "latin"), stress_latin),
]


def as_written(changes):
    return [fields for fields, *_ in changes]


def evolve(word, order):
    for position in order:
        _, pattern, results = CHANGES[position]
        word = re.sub(pattern, lambda found: results[found[0]], word)
    return word


def evolve_stressed(word, order):
    word = stress_latin(word)
    for position in order:
        word = STRESSED_CHANGES[position][1](word)
    return re.sub(rf"^{CONSONANT}*[AEIOU]|{CONSONANT}?[AEIOU]", lambda found: "ˈ" + found[0].lower(), word)


def make_words(chance):
    syllables = [c + v for c in "tkmns" for v in ("a", "e", "i", "o", "u", "ai", "au")]
    return ["".join(chance.choices(syllables, k=12))[-24:] for _ in range(200)]


def answer_every_question(language, words, evolve, secret):
    orders, open_words = list(itertools.permutations(range(5))), list(words)
    while True:
        began = time.monotonic()
        progress = call("progress/of", id=language)
        print(f"{len(orders)} orders, read in {time.monotonic() - began:.2f} s")
        assert [tuple(order) for order in progress["orders"]] == orders

        forms = {word: collections.Counter(evolve(word, order) for order in orders) for word in open_words}
        for entry in progress["entries"]:
            assert set(entry["forms"]) == set(forms.get(entry["word"], [])), entry

        best = min(open_words, key=lambda word: (max(forms[word].values()), -len(forms[word])))
        if len(forms[best]) == 1:
            assert progress.get("question") is None
            return

        assert progress["question"]["entry"]["word"] == best
        form = evolve(best, secret)
        call("answers/choose", id=language, revision=progress["revision"], word=best, form=form)
        orders = [order for order in orders if evolve(best, order) == form]
        open_words.remove(best)


def add_with_forms(language, words, evolve, secret):
    forms = {word: evolve(word, secret) for word in words}
    lines = "\n".join(f"{word} > {form} {'m' * 60}" for word, form in forms.items())
    revision = call("progress/of", id=language)["revision"]
    began = time.monotonic()
    call("words/add_with_forms", id=language, revision=revision, lines=lines)
    print(f"{len(lines)} characters with forms, added in {time.monotonic() - began:.2f} s")

    progress = call("progress/of", id=language)
    assert progress["answers"] == [{"word": word, "verdict": {"accepted": form}} for word, form in forms.items()]
    assert [tuple(order) for order in progress["orders"]] == [
        order for order in itertools.permutations(range(5))
        if all(evolve(word, order) == form for word, form in forms.items())]


def play_language(changes, stress, evolve):
    words, secret = make_words(random.Random(1)), (4, 2, 1, 3, 0)
    language = start_language(as_written(changes), stress, words=[f"{word} {'m' * 60}" for word in words])
    answer_every_question(language, words, evolve, secret)
    add_with_forms(start_language(as_written(changes), stress), words, evolve, secret)


def play():
    play_language(CHANGES, None, evolve)
    play_language(STRESSED_CHANGES, "latin", evolve_stressed)


if __name__ == "__main__":
    with_server(play)
