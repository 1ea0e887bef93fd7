#!/usr/bin/env python3
"""Takes the built server through the largest language, with five changes and 200 words,
first with stress off and then with it on.

Its words are added once by themselves, and once with their modern forms.
Every order, form and question is compared with a model that's written with regular expressions.
"""
import collections
import http.cookiejar
import itertools
import json
import os
import random
import re
import subprocess
import tempfile
import time
import urllib.error
import urllib.request

URL = os.environ["URL"]
FIELDS = ("name", "target", "replacement", "preceded_by", "followed_by", "shift")

# Each change as the author writes it, and then as a pattern and what its matches become.
CHANGES = [
    (("Softening", "k", "ch", "", "i"), r"k(?=i)", {"k": "ch"}),
    (("Raising", "e o", "i u", "", ""), r"[eo]", {"e": "i", "o": "u"}),
    (("Voicing", "t k", "d g", "V", "V"), r"(?<=[aeiou])[tk](?=[aeiou])", {"t": "d", "k": "g"}),
    (("Loss", "i u", "", "C", "#"), r"(?<=[^aeiou])[iu]$", {"i": "", "u": ""}),
    (("Smoothing", "ai au", "e o", "", ""), r"a[iu]", {"ai": "e", "au": "o"}),
]

# In the model of a stressed language, the stressed vowel is a capital.
VOWEL, CONSONANT = "[aeiouAEIOU]", "[^aeiouAEIOU]"


def stress_latin(word):
    heavy = rf"{VOWEL}(?={CONSONANT}{{2,}}{VOWEL}{CONSONANT}*$)"
    third_last = rf"{VOWEL}(?=({CONSONANT}*{VOWEL}){{2}}{CONSONANT}*$)"
    pattern = heavy if re.search(heavy, word) else third_last
    return re.sub(pattern, lambda found: found[0].upper(), word.lower())


STRESSED_CHANGES = [
    (("Breaking", "e[+] o[+]", "ye we", "", ""), lambda word: word.replace("E", "yE").replace("O", "wE")),
    (("Voicing", "t k", "d g", "V[-]", "V"),
     lambda word: re.sub(rf"(?<=[aeiou])[tk](?={VOWEL})", lambda found: {"t": "d", "k": "g"}[found[0]], word)),
    (("Syncope", "V[-]", "", "V[+]C", "CV"),
     lambda word: re.sub(rf"(?<=[AEIOU]{CONSONANT})[aeiou](?={CONSONANT}{VOWEL})", "", word)),
    (("Loss", "i[-] u[-]", "", "", "#"), lambda word: re.sub("[iu]$", "", word)),
    (("Shift", "", "", "", "", "latin"), stress_latin),
]

cookies = urllib.request.HTTPCookieProcessor(http.cookiejar.CookieJar(
    http.cookiejar.DefaultCookiePolicy(secure_protocols=("http",))))
browser = urllib.request.build_opener(urllib.request.ProxyHandler({}), cookies)


def call(path, **arguments):
    headers = {"Content-Type": "application/json", "Origin": URL}
    request = urllib.request.Request(f"{URL}/_calls/{path}", json.dumps(arguments).encode(), headers)
    try:
        return json.loads(browser.open(request, timeout=30).read() or "null")
    except urllib.error.HTTPError as refusal:
        raise SystemExit(f"{path} was refused: {refusal.read()}")


def wait_for_server():
    for _ in range(300):
        try:
            return browser.open(f"{URL}/healthz", timeout=5)
        except OSError:
            time.sleep(0.1)
    raise SystemExit("the server didn't start")


def evolve(word, order):
    for position in order:
        _, pattern, results = CHANGES[position]
        word = re.sub(pattern, lambda found: results[found[0]], word)
    return word


def evolve_stressed(word, order):
    word = stress_latin(word)
    for position in order:
        word = STRESSED_CHANGES[position][1](word)
    return re.sub(rf"^{CONSONANT}*[AEIOU]|{CONSONANT}?[AEIOU]", lambda found: "ˈ" + found[0].lower(), word)


def make_words(chance):
    syllables = [c + v for c in "tkmns" for v in ("a", "e", "i", "o", "u", "ai", "au")]
    return ["".join(chance.choices(syllables, k=12))[-24:] for _ in range(200)]


def answer_every_question(language, words, evolve, secret):
    orders, open_words = list(itertools.permutations(range(5))), list(words)
    while True:
        began = time.monotonic()
        progress = call("progress/of", id=language)
        print(f"{len(orders)} orders, read in {time.monotonic() - began:.2f} s")
        assert [tuple(order) for order in progress["orders"]] == orders

        forms = {word: collections.Counter(evolve(word, order) for order in orders) for word in open_words}
        for entry in progress["entries"]:
            assert set(entry["forms"]) == set(forms.get(entry["word"], [])), entry

        best = min(open_words, key=lambda word: (max(forms[word].values()), -len(forms[word])))
        if len(forms[best]) == 1:
            assert progress.get("question") is None
            return

        assert progress["question"]["entry"]["word"] == best
        form = evolve(best, secret)
        call("answers/choose", id=language, revision=progress["revision"], word=best, form=form)
        orders = [order for order in orders if evolve(best, order) == form]
        open_words.remove(best)


def add_with_forms(language, words, evolve, secret):
    forms = {word: evolve(word, secret) for word in words}
    lines = "\n".join(f"{word} > {form} {'m' * 60}" for word, form in forms.items())
    revision = call("progress/of", id=language)["revision"]
    began = time.monotonic()
    call("words/add_with_forms", id=language, revision=revision, lines=lines)
    print(f"{len(lines)} characters with forms, added in {time.monotonic() - began:.2f} s")

    progress = call("progress/of", id=language)
    assert progress["answers"] == [{"word": word, "verdict": {"accepted": form}} for word, form in forms.items()]
    assert [tuple(order) for order in progress["orders"]] == [
        order for order in itertools.permutations(range(5))
        if all(evolve(word, order) == form for word, form in forms.items())]


def start_language(changes, stress):
    language = call("languages/start", details={"name": "Largest", "description": ""})
    call("changes/set_stress", id=language, edited={"was": None, "now": stress})
    for fields, *_ in changes:
        call("changes/add", id=language, change=dict(zip(FIELDS, fields)))
    return language


def play_language(changes, stress, evolve):
    language, words, secret = start_language(changes, stress), make_words(random.Random(1)), (4, 2, 1, 3, 0)
    call("words/add", id=language, lines="\n".join(f"{word} {'m' * 60}" for word in words))
    answer_every_question(language, words, evolve, secret)
    add_with_forms(start_language(changes, stress), words, evolve, secret)


def play():
    play_language(CHANGES, None, evolve)
    play_language(STRESSED_CHANGES, "latin", evolve_stressed)


def with_server(scene):
    with tempfile.TemporaryDirectory() as data:
        settings = {"DATA": data, "ADMIN_EMAIL": "admin@example.com", "ADMIN_PASSWORD": "a-long-password"}
        server = subprocess.Popen([os.environ["PROGRAM"]], env=os.environ | settings)
        try:
            wait_for_server()
            call("account/sign_in", email="admin@example.com", password="a-long-password")
            scene()
        finally:
            server.terminate()
            server.wait()


if __name__ == "__main__":
    with_server(play)
