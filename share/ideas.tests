import ./helpers { phonology_of }
import ./orders { all_orders }

test "a word one sound away is found, but not one that the language has" {
  phonology = phonology_of(["k > ch / _ i", "e > i"])
  expect find(phonology, all_orders(2), ["kan", "mel", "sol", "kat", "ket"])
    == ["ken", "kel", "kek"]
}

test "there are no ideas if the changes never affect each other, or there are no words" {
  expect find(phonology_of(["p > f", "e > i"]), all_orders(2), ["pel", "kan"]).is_empty()
  expect find(phonology_of(["k > ch / _ i", "e > i"]), all_orders(2), []).is_empty()
}

test "a word that would be refused for a loose accent isn't offered" {
  phonology = phonology_of(["k > ch / _ i", "e > i"])
  expect find(phonology, all_orders(2), ["\u{303}kan"]).is_empty()
}
