import ./model

fn choice_for(pews: [Int], largest: Int, setup_cost: Int) -> Choice {
  var demand = Demand {}
  demand.add(pews)
  choose(demand, largest, setup_cost)
}

test "another size is used only if it saves more sections than its setup costs" {
  // A pew of 14 seats is seven sections of 2, or 5 + 5 + 4, which saves four.
  expect choice_for([14, 14, 14], 5, 12).catalogue.sizes == [2]
  expect choice_for([14, 14, 14], 5, 11).catalogue.sizes == [5, 4]
}

test "one-seat sections are used only if nothing else will do" {
  expect choice_for([7], 4, 100).catalogue.sizes == [4, 3]
  expect choice_for([7], 2, 0).catalogue.sizes == [2, 1]
}

test "a pew takes more sections to avoid a one-seat section" {
  catalogue = choice_for([1, 2, 5, 5, 5, 6], 5, 0).catalogue
  expect catalogue.sizes == [5, 2, 1]
  expect catalogue.divide(6) == [2, 2, 2]
}

test "there are at most three sizes, even if setup is free" {
  expect choice_for([2, 3, 4, 5, 6, 7], 7, 0).catalogue.sizes.size == 3
}

test "if the work is the same, fewer sizes win" {
  expect choice_for([4, 2], 4, 0).catalogue.sizes == [4, 2]
}

test "a pew is divided into the fewest sections, and evenly if there's a choice" {
  expect choice_for([1, 1, 3, 3, 4, 4, 6], 4, 0).catalogue.divide(6) == [3, 3]
  expect choice_for([1, 1, 3, 3, 5, 5, 6], 5, 0).catalogue.divide(6) == [3, 3]
  expect choice_for([7], 6, 0).catalogue.divide(7) == [4, 3]
  expect choice_for([3], 1, 0).catalogue.divide(3) == [1, 1, 1]
}

type PewSeats = Int where 1 <= it <= 24
type Largest = Int where 1 <= it <= 8
type Setup = Int where 0 <= it <= 12

test "no other three sizes need fewer one-seat sections, or else cost less" (
  first: PewSeats,
  others: List<PewSeats>,
  largest: Largest,
  setup: Setup,
) {
  pews = others.map(seats => Int(seats)) + [first]
  choice = choice_for(pews, largest, setup)
  sections = pews.flat_map(seats => choice.catalogue.divide(seats))
  expect model.least_effort_for(pews, largest, setup)
    == (
      sections.count(size => size == 1),
      choice.rank.cost,
      choice.rank.size_count,
      choice.rank.spread,
    )
  expect choice.rank.cost == sections.size + setup * Set.of(sections).size
  expect sections.all(size => 1 <= size <= largest)
  expect pews.all(seats => choice.catalogue.divide(seats).sum() == seats)
}

test "a one-seat section comes after every longer one" (
  first: PewSeats,
  others: List<PewSeats>,
  largest: Largest,
  setup: Setup,
) {
  pews = others.map(seats => Int(seats)) + [first]
  sections = choice_for(pews, largest, setup).catalogue.divide(first)
  expect sections.map(size => size == 1).is_sorted()
}
