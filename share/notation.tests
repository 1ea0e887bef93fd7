import ./helpers { written }
import ./mistakes { notation_mistake }
import ./phonology { usual_classes }

test "a change is shown as a formula and in words" {
  (typed, symbols, words) = each(
    ("k > ch / _ i", "k → ch / _i", "k becomes ch before i"),
    ("k > ch / _ i, e", `k → ch / _{i,e}`, "k becomes ch before i or e"),
    (
      "p,t,k > b d g / V _ V",
      "p t k → b d g / V_V",
      "p, t and k become b, d and g after V and before V",
    ),
    ("V > / C _ #", "V → ∅ / C_#", "V is lost at the end of a word, after C"),
    ("0 > e / # _ sC", "∅ → e / #_sC", "e is inserted at the start of a word, before sC"),
    ("s h > h 0", "s h → h ∅", "s and h become h and nothing everywhere"),
    ("t > d / n _", "t → d / n_", "t becomes d after n"),
    (
      "e[+] e[-] > ye i",
      "e[+] e[-] → ye i",
      "stressed e and unstressed e become ye and i everywhere",
    ),
    (
      "V[-] > / V[+]C _ sCa[-]",
      "V[-] → ∅ / V[+]C_sCa[-]",
      "unstressed V is lost after stressed V + C and before sC + unstressed a",
    ),
  )

  expect notation_mistake(written(typed), usual_classes) is none
  expect formula(written(typed)) == symbols and in_words(written(typed), usual_classes) == words
}
