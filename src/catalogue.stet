// Chooses the few sizes of section that all the pews are made from. Sizes are counted in seats, so
// that a joint always falls between two people.

const max_sizes = 3

// How many pews there are with each number of seats, which is the index.
pub data Demand { pews: List<Int> = [] }

pub fn Demand.add(edit self, pew_sizes: [Int]) {
  for seats in pew_sizes {
    @pews.grow_to(seats + 1, 0)
    @pews[seats] += 1
  }
}

pub type Catalogue {
  pub readonly sizes: List<Int>,  // largest first
  fewest: List<Int?>,             // the fewest sections that make each number of seats, if any can
}

// The 3 is the README's promise, so it doesn't follow `max_sizes`.
pub spec fn Catalogue.is_within(self, largest: Int) -> Bool {
  @sizes.size <= 3 and every size in @sizes { 1 <= size <= largest }
}

// Lower is better, and earlier fields count first.
pub data Rank {
  has_stools: Bool,  // whether there are one-seat sections
  cost: Int,         // the number of sections, and a setup cost for each size
  size_count: Int,
  spread: Int,  // how much larger the largest size is than the smallest
}

pub Rank is Ordered

pub data Choice { catalogue: Catalogue, rank: Rank }

// The best catalogue that can make every pew, with no section of more than `largest` seats.
pub fn choose(demand: Demand, largest: Int, setup_cost: Int) -> Choice {
  require demand.pews.size > 1, largest >= 1
  claim result.catalogue.is_within(largest)

  // One-seat sections can make any pew from a single size, but would make it a row of stools. So
  // they're a last resort.
  best_between(2, largest, demand, setup_cost)
    else best_between(1, largest, demand, setup_cost)
    else panic("sections of one seat can make any pew")
}

fn best_between(smallest: Int, largest: Int, demand: Demand, setup_cost: Int) -> Choice? {
  var search = Search { demand, setup_cost, smallest, largest }
  search.extend(Catalogue.empty(demand.pews.size), min(largest, demand.pews.size - 1))
  search.best
}

// Divides one of the pews that this catalogue was chosen for, into as few sections as it can.
pub fn Catalogue.divide(self, seats: Int) -> List<Int> {
  claim result.sum() == seats
  claim every size in result { @sizes.has(size) }

  var sections = List<Int>(), left = seats
  while left != 0 {
    count = @fewest[left] else panic("the catalogue was chosen for this pew")
    usable = @sizes.filter(size => size <= left and @fewest[left - size] == count - 1)

    // The size that's nearest an equal share gives 3 + 3 in place of 5 + 1.
    next =
      usable.min_by(size => (size * count - left).abs()) else panic("some size gave that count")
    sections.push(next)
    left -= next
  }

  sections
}

fn Catalogue.empty(table_size: Int) -> Catalogue {
  Catalogue {
    sizes: [],
    fewest: List.filled_by(table_size, seats => if seats == 0 { some(0) } else { none }),
  }
}

fn Catalogue.with_size(self, size: Int) -> Catalogue {
  var fewest = @fewest
  for seats in size..fewest.size {
    rest = fewest[seats - size] else continue
    if fewest[seats] is some(count) and count <= rest { continue }
    fewest[seats] = rest + 1
  }

  Catalogue { sizes: @sizes + [size], fewest }
}

type Search { demand: Demand, setup_cost: Int, smallest: Int, largest: Int, best: Choice? = none }
  where smallest >= 1
  claim if @best is some(choice) { choice.catalogue.is_within(@largest) }

// Tries every way to add sizes of at most `up_to` seats to the catalogue.
fn Search.extend(edit self, base: Catalogue, up_to: Int) {
  proved require base.is_within(@largest), up_to <= @largest

  if base.sizes.size == max_sizes { return }

  for size in reverse @smallest..=up_to {
    // A smaller size can't lower this bound, so the rest of the loop would be no better.
    bound = @least_cost(base.sizes.first() else size, base.sizes.size + 1)
    if @best is some(best) and bound > best.rank.cost { return }

    catalogue = base.with_size(size)
    @consider(catalogue)
    @extend(catalogue, size - 1)
  }
}

// What the job would cost if every section could be of the largest size.
fn Search.least_cost(self, largest: Int, size_count: Int) -> Int {
  var cost = @setup_cost * size_count
  for seats, count in @demand.pews { cost += count * seats.ceil_div(largest) }
  cost
}

fn Search.consider(edit self, catalogue: Catalogue) {
  proved require catalogue.is_within(@largest)

  rank = @rank(catalogue) else return
  if @best is some(best) and best.rank <= rank { return }
  @best = Choice { catalogue, rank }
}

// This is none if there's a pew that the catalogue can't make.
fn Search.rank(self, catalogue: Catalogue) -> Rank? {
  sizes = catalogue.sizes
  var cost = @setup_cost * sizes.size
  for seats, count in @demand.pews {
    if count > 0 { cost += count * try catalogue.fewest[seats] }
  }

  smallest = sizes[sizes.size - 1]
  Rank { has_stools: smallest == 1, cost, size_count: sizes.size, spread: sizes[0] - smallest }
}
