import ./helpers { phonology_of, shift_to }
import ./history
import ./orders { Grammar }
import ./phonology { Phonology, usual_classes }

// A language with the usual classes, except that V also lists `more_vowels`.
fn stressed_on(pattern: StressPattern, notations: [Str], more_vowels: Str = "") -> Phonology {
  vowels = SoundClass { name: "V", members: "a e i o u {more_vowels}" }
  Phonology { ..phonology_of(notations), classes: [vowels, usual_classes[1]], stress: pattern }
}

fn as_stressed(word: Str, pattern: StressPattern) -> Text {
  Grammar(stressed_on(pattern, [], more_vowels: "ī ai aː ɛ\u{304} ɛ\u{303}")).evolve(word, [])
}

fn changed(word: Str, notation: Str, more_vowels: Str = "") -> Text {
  Grammar(stressed_on(:first, [notation], more_vowels: more_vowels)).evolve(word, [0])
}

test "each pattern stresses its own vowel" {
  (pattern, forms) = each(
    (StressPattern.first, "ˈkamina ˈkamīna ˈkamenta ˈkamaina ˈkita"),
    (StressPattern.last, "kamiˈna kamīˈna kamenˈta kamaiˈna kiˈta"),
    (StressPattern.second_last, "kaˈmina kaˈmīna kaˈmenta kaˈmaina ˈkita"),
    (StressPattern.latin, "ˈkamina kaˈmīna kaˈmenta kaˈmaina ˈkita"),
  )

  words: [Str] = ["kamina", "kamīna", "kamenta", "kamaina", "kita"]
  expect words.map(word => as_stressed(word, pattern)).join(" ") == forms
  expect as_stressed("ken", pattern) == "ken" and as_stressed("pst", pattern) == "pst"
  expect as_stressed("kaminˈa", pattern) == "kamiˈna"
}

test "the Latin pattern counts sounds and not letters, and only those before the last vowel" {
  form = each("taˈkamicha", "taˈkaminest", "takaˈmaːna", "takaˈmɛ\u{304}na", "taˈkamɛ\u{303}na")
  expect as_stressed(form.replace("ˈ", ""), :latin) == form
}

test "only the first mark places the stress, and only if a vowel follows it" {
  expect as_stressed("kaˈmiˈna", :first) == "kaˈmina"
  expect as_stressed(each("kaminaˈ", "kaˈmina"), :second_last) == "kaˈmina"
  expect as_stressed("kaminˈt", :first) == "ˈkamint" and as_stressed("ˈ", :first) == ""
}

test "a mark blocks no change, but keeps the letters beside it apart" {
  expect changed("aˈta", "t > d / V _ V") == "aˈda"
  expect changed("asˈha", "sh > x") == "asˈha" and changed("asˈha", "h > x") == "asˈxa"
  expect changed("ˈasˈha", "h > x") == "ˈasxa"
  expect as_stressed("kaˈita", :first) == "kaˈita"
}

test "the mark goes at the start, or before one consonant, or before the vowel" {
  expect as_stressed("strata", :first) == "ˈstrata" and as_stressed("astra", :last) == "astˈra"
  expect as_stressed("acha", :last) == "aˈcha" and as_stressed("tea", :last) == "teˈa"
}

test "stress goes to the vowel of the same rank in what's written, or to the last one" {
  expect changed("kaˈita", "ai > e") == "ˈketa" and changed("kaˈta", "ata > ada") == "kaˈda"
  expect changed("teme", "e > ie") == "ˈtiemie" and changed("teˈme", "e > ie") == "tieˈmie"
  expect changed("kaˈta", "ata > eio") == "keˈio"
}

test "if no vowel is written, the next vowel gets the stress, or else the last" {
  expect changed("maˈriana", "i > y / _ V") == "marˈyana"
  expect changed("kamiˈna", "V > / C _ #") == "kaˈmin"
  expect changed("paˈtikena", "i e > 0 o") == "patˈkona"
}

test "an inserted vowel gets the stress only in a form that had none" {
  expect changed("skola", "> e / # _ sC") == "esˈkola" and changed("pst", "> e / C _ C") == "ˈpeset"
  expect changed("ka", "> e / C _ V") == "keˈa"
}

test "a vowel that's missing from V loses its stress" {
  expect changed("kami", "a > ə") == "kəmi"
  expect changed("kami", "a > ə", more_vowels: "ə") == "ˈkəmi"
}

test "a step has no dot where its mark already parts two sounds" {
  grammar = Grammar(stressed_on(:first, ["k > h / s _"]))
  (word, step) = each(("asˈka", "asˈka › asˈha"), ("aska", "ˈaska › ˈas·ha"))
  taken = history.steps(grammar, word, [0])[0]
  shown =
    [taken.before, taken.after].map(form => form.map(it => "{it.prefix()}{it.sound}").join(""))
  expect shown.join(" › ") == step
  expect history.stages(grammar, word, [0]) == [shown[1].replace("·", "")]
}

test "a mark doesn't part a saved loose accent from its letter" {
  expect changed("taˈna", "n > \u{303}") == "tãˈa"
}

test "with stress off, a mark is a sound" {
  expect Grammar(phonology_of(["t > d / V _ V"])).evolve("aˈtata", [0]) == "aˈtada"
}

test "a sign matches only the stressed vowel, or only an unstressed one" {
  expect changed("teme", "e[+] e[-] > ye i") == "ˈtyemi"
  expect changed("taˈtatat", "t > d / V[-] _") == "taˈdatad"
  expect changed("taˈtatat", "t > d / _ a[+]") == "taˈdatat"
  expect changed("enˈenen", "e[+]n > o") == "eˈnoen"
  expect changed("aiˈtai", "ai[-] > e", more_vowels: "ai") == "eˈtai"
}

test "a change sees the stress as it was, even where it moves it" {
  expect changed("tatata", "a[+] >") == "ˈttata"
  expect changed("tatata", "a[+] a[-] > 0 o") == "ˈttoto"
}

test "a class with a sign matches only its vowels" {
  (notation, form) = each(("R[-] > o", "ˈrarto"), ("t > d / R[-] _", "ˈrarta"))
  phonology = stressed_on(:first, [notation])
  classes = phonology.classes + [SoundClass { name: "R", members: "a r" }]
  expect Grammar(Phonology { ..phonology, classes }).evolve("rarta", [0]) == form
}

test "a shift stresses the form as it then is" {
  phonology = stressed_on(:first, ["V > / C _ #"])
  grammar =
    Grammar(Phonology { ..phonology, changes: phonology.changes + [shift_to(:second_last)] })
  expect history.stages(grammar, "kamina", [1, 0]) == ["kaˈmina", "kaˈmin"]
  expect history.stages(grammar, "kamina", [0, 1]) == ["ˈkamin"]
  expect grammar.evolve(each("ka", "k"), [0, 1]) == "k"
}
