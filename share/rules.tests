import ./helpers { written }
import ./phonology { usual_classes }
import ./sounds

fn changed(spelling: Str, notation: Str, classes: [SoundClass] = usual_classes) -> Text {
  var form = Form { sounds: sounds.split(spelling, sounds.digraphs(classes)) }
  Rule(written(notation), classes).apply(edit form, none)
  form.sounds.join("")
}

test "a change applies wherever its surroundings are right" {
  expect changed("kikaki", "k > ch / _ i") == "chikachi"
  expect changed("kekaki", "k > ch / _ i, e") == "chekachi"
  expect changed("tatat", "t > d / V _ V") == "tadat"
  expect changed("antalta", "t > d / an _") == "andalta"
  expect changed("tatat", "t > s") == "sasas"
}

test "# is either edge of a word" {
  expect changed("papap", "p > f / # _") == "fapap"
  expect changed("papap", "p > f / _ #") == "papaf"
  expect changed("kanat", "a > e / _ C#") == "kanet"
  expect changed("kanat", "a > e / #C _") == "kenat"
}

test "lists and classes are paired in order, or share one replacement" {
  expect changed("pataka", "p t k > b d g") == "badaga"
  expect changed("pataka", "p t k > h") == "hahaha"
  expect changed("pataka", "p t k > f ∅ 0") == "faaa"
  stops = [SoundClass { name: "P", members: "p t" }, SoundClass { name: "B", members: "b d" }]
  expect changed("tapa", "P > B", classes: stops) == "daba"
}

test "sounds can be lost, inserted, merged and broken" {
  expect changed("kita", "V > / _ #") == "kit"
  expect changed("stas", " > e / # _ sC") == "estas"
  expect changed("ktt", " > u / C _ C #") == "kututu"
  expect changed("kaita", "a ai > o e") == "keto"
  expect changed("tete", "e > ie") == "tietie"
  expect changed("a", "a >") == ""
}

test "a change applies everywhere at once" {
  expect changed("iaaa", "a > i / i _") == "iiaa"
  expect changed("atatata", "t > d / a _ a") == "adadada"
  expect changed("pate", "a e > e i") == "peti"
}

test "the h in a digraph isn't an h" { expect changed("hacha", "h >") == "acha" }

test "a change that would take a word past 60 sounds leaves it alone" {
  expect changed("a".repeat(20), "a > aaa") == "a".repeat(60)
  expect changed("a".repeat(21), "a > aaa") == "a".repeat(21)
}

type Letter = a | i | k | t

test "with no surroundings, a change is a plain replacement" (
  letters: List<Letter>,
  first: Letter,
  second: Letter,
  new: Letter,
) {
  spelling = Text(letters.map(it => Text(it.name)).join("").first_bytes(24))
  target = "{first.name}{second.name}"
  expect changed(spelling, "{target} > {new.name}") == spelling.replace(target, new.name)
}
