// The orders that sound changes could have happened in, and what each makes of a word.
import ./rules { Rule }
import ./sounds { SoundChange, SoundClass, max_changes, max_classes }
import ./verdicts { Answer }

pub type Changes = List<SoundChange>
  where it.size <= max_changes, "A language has at most five sound changes."

pub type Classes = List<SoundClass>
  where it.size <= max_classes, "A language has at most 12 classes."

// All that decides a word's descendant, apart from the order. The list's own order means nothing.
pub data Phonology { classes: Classes, changes: Changes = [] }

// Positions in a list of changes, with the earliest change first.
pub type Order = List<Int>

// One modern form of a word, and the orders that give it.
pub data Branch { key form: Text, orders: List<Order> }

// A Phonology that's ready to be applied to many words.
pub data Grammar { digraphs: List<Text>, rules: List<Rule> }

pub fn Grammar.new(phonology: Phonology) -> Grammar {
  Grammar {
    digraphs: sounds.digraphs(phonology.classes),
    rules: phonology.changes.map(change => Rule(change, phonology.classes)),
  }
}

// Every order of this many changes, sorted as in a dictionary.
pub fn all_orders(count: Int) -> List<Order> {
  var orders: List<Order> = [[]]
  for _ in 0..count {
    var longer = List<Order>()
    for order in orders {
      for next in 0..count {
        if not order.has(next) { longer.push(order + [next]) }
      }
    }

    orders = longer
  }

  orders
}

pub fn Grammar.evolve(self, word: Str, order: [Int]) -> Text {
  var form = sounds.split(word, @digraphs)
  for position in order { @rules[position].apply(edit form) }
  form.join("")
}

// Whether this order gives the form that the author has accepted, if she has accepted one.
pub fn Grammar.fits(self, order: [Int], answer: Answer) -> Bool {
  if answer.verdict is :accepted(form) { @evolve(answer.word, order) == form } else { true }
}

pub fn Grammar.remaining(self, answers: [Answer]) -> List<Order> {
  // Every remaining order reproduces every accepted word exactly.
  claim every order in result {
    every answer in answers {
      if answer.verdict is :accepted(form) { @evolve(answer.word, order) == form }
    }
  }

  // An order is only ruled out by an accepted word that it gets wrong.
  claim every order in all_orders(@rules.size) {
    result.has(order) or any answer in answers {
      answer.verdict is :accepted(form) and @evolve(answer.word, order) != form
    }
  }

  orders = all_orders(@rules.size)
  fitting = orders.filter(order => answers.all(it => @fits(order, it)))
  prove every order in orders {
    fitting.has(order) or not answers.all(it => @fits(order, it))
  }

  fitting
}

// Groups the orders by the form that they give, with the commonest form first.
pub fn Grammar.branches(self, word: Str, orders: [Order]) -> List<Branch> {
  // No form is offered twice, and each comes from one of these orders.
  claim every i, branch in result {
    every j, other in result { i == j or branch.form != other.form }
  }

  claim every branch in result {
    any order in orders { @evolve(word, order) == branch.form }
  }

  // No order's form is left out.
  claim every order in orders {
    any branch in result { @evolve(word, order) == branch.form }
  }

  // A branch has just the orders that give its form, so those are what choosing it would keep.
  claim every branch in result {
    branch.orders == orders.filter(order => @evolve(word, order) == branch.form)
  }

  // The page shows each branch's first order, and its share of them all.
  claim every branch in result { not branch.orders.is_empty() }
  claim result.sum(branch => branch.orders.size) == orders.size
  claim every i in 1..result.size { result[i - 1].orders.size >= result[i].orders.size }

  var branches = List<Branch>()
  for order in orders {
    form = @evolve(word, order)
    if branches.find_where(branch => branch.form == form) is some(at) {
      branches[at].orders.push(order)
    } else {
      branches.push(Branch { form, orders: [order] })
    }
  }

  branches.sorted_by(branch => -branch.orders.size)
}

// Whether the first change is earlier than the second in every one of these orders.
pub fn always_before(orders: [Order], earlier: Int, later: Int) -> Bool {
  earlier != later
    and orders.all(order => order.first_where(it => it == earlier or it == later) == earlier)
}

// The pairs of changes whose order is known, leaving out those that follow from other pairs.
pub fn known_steps(orders: [Order]) -> List<(Int, Int)> {
  changes = (orders.first() else []).sorted()
  var steps = List<(Int, Int)>()
  for earlier in changes {
    followers = changes.filter(it => always_before(orders, earlier, it))
    for later in followers {
      if not followers.any(it => always_before(orders, it, later)) { steps.push((earlier, later)) }
    }
  }

  steps
}

// The pairs of changes that could still have come either way round.
pub fn open_pairs(orders: [Order]) -> List<(Int, Int)> {
  count = orders.first()?.size else 0
  var pairs = List<(Int, Int)>()
  for a in 0..count {
    for b in a + 1..count {
      if not always_before(orders, a, b) and not always_before(orders, b, a) { pairs.push((a, b)) }
    }
  }

  pairs
}
