import ./helpers { phonology_of, three_changes }

fn accepted(word: Str, form: Str) -> Answer { Answer { word, verdict: :accepted(form) } }

test "each order of up to five changes is listed exactly once" {
  (count, factorial) = each((0, 1), (1, 1), (2, 2), (3, 6), (4, 24), (5, 120))
  orders = all_orders(count)
  expect orders.size == factorial and Set.of(orders).size == factorial
  expect orders.all(order => order.sorted() == [0, 1, 2, 3, 4][..count])
}

test "the order decides the modern word" {
  grammar = Grammar(phonology_of(three_changes))
  expect all_orders(3).map(order => grammar.evolve("keki", order))
    == ["kich", "kich", "chich", "chik", "kik", "chik"]
}

test "orders are grouped by their form, with the commonest first" {
  grammar = Grammar(phonology_of(three_changes))
  expect grammar.branches("take", all_orders(3)[2..]) == [
    Branch { form: "tak", orders: [[1, 2, 0], [2, 0, 1], [2, 1, 0]] },
    Branch { form: "tach", orders: [[1, 0, 2]] },
  ]
}

test "the orders that remain are those that give every accepted word" {
  grammar = Grammar(phonology_of(three_changes))
  (ken, maki) = (accepted("ken", "chin"), accepted("maki", "mak"))
  expect grammar.remaining([]).size == 6
  expect grammar.remaining([ken]) == [[1, 0, 2], [1, 2, 0], [2, 1, 0]]
  expect grammar.remaining([ken, maki]) == [[1, 2, 0], [2, 1, 0]]
  expect grammar.remaining([accepted("ken", "chen")]).is_empty()
}

test "a step that follows from two others isn't listed" {
  orders: List<Order> = [[2, 0, 1, 3], [2, 1, 0, 3]]
  expect known_steps(orders) == [(0, 3), (1, 3), (2, 0), (2, 1)]
  expect open_pairs(orders) == [(0, 1)]
  expect known_steps(all_orders(each(0, 1, 5))).is_empty()
}
