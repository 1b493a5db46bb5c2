// Chooses the few sizes of section that all the pews are made from. Sizes are counted in seats, so
// that a joint always falls between two people.

const max_sizes = 3

// How many pews there are with each number of seats, which is the index.
pub data Demand { pews: List<Int> = [] }

pub fn Demand.add(edit self, pew_sizes: [Int]) {
  for seats in pew_sizes {
    @pews.grow_to(seats + 1, 0)
    @pews[seats] += 1
  }
}

// A single is a one-seat section. Singles could make any pew from one size, but would make it a row
// of stools, so a pew has only those that it can't do without. Three sizes are always enough for
// that, since twos and threes make any number of seats from 2 up.
pub fn singles_needed(seats: Int, largest: Int) -> Int {
  claim every sizes: [Int] {
    if sizes.sum() == seats and every size in sizes { 1 <= size <= largest } {
      sizes.count(size => size == 1) >= result
    }
  }

  match largest {
    1 => seats
    2 => seats % 2
    else => if seats == 1 { 1 } else { 0 }
  }
}

pub type Catalogue {
  pub readonly sizes: List<Int>,  // largest first
  pub readonly limit: Int,        // the most seats in a section that fits through the door
  fewest: List<Int?>,             // the fewest sections for each number of seats, without singles
}

// The 3 is the README's promise, so it doesn't follow `max_sizes`.
pub spec fn Catalogue.is_within(self, largest: Int) -> Bool {
  @limit == largest and @sizes.size <= 3 and every size in @sizes { 1 <= size <= largest }
}

// Lower is better, and earlier fields count first.
pub data Rank {
  cost: Int,  // the number of sections, and a setup cost for each size
  size_count: Int,
  spread: Int,  // how much larger the largest size is than the smallest
}

pub Rank is Ordered

pub data Choice { catalogue: Catalogue, rank: Rank }

// The best catalogue that can make every pew, with no section of more than `largest` seats.
pub fn choose(demand: Demand, largest: Int, setup_cost: Int) -> Choice {
  require demand.pews.size > 1, largest >= 1
  claim result.catalogue.is_within(largest)

  var search = Search { demand, setup_cost, largest }
  search.extend(Catalogue.empty(demand.pews.size, largest), min(largest, demand.pews.size - 1))
  search.best else panic("sections of one, two and three seats can make any pew")
}

// Divides one of the pews that this catalogue was chosen for, into as few sections as it can. Any
// singles that it needs come last.
pub fn Catalogue.divide(self, seats: Int) -> List<Int> {
  require seats >= 0, @count_sections(seats) is not none
  claim result.sum() == seats
  claim every size in result { @sizes.has(size) }
  claim result.count(size => size == 1) == singles_needed(seats, @limit)

  singles = singles_needed(seats, @limit)
  var sections = List<Int>(), left = seats - singles
  while left != 0 {
    invariant sections.sum() + left + singles == seats

    count = @fewest[left] else panic("the catalogue was chosen for this pew")
    usable = @sizes.filter(size => 1 < size <= left and @fewest[left - size] == count - 1)

    // The size that's nearest an equal share gives 3 + 3 in place of 5 + 1.
    next =
      usable.min_by(size => (size * count - left).abs()) else panic("some size gave that count")
    sections.push(next)
    left -= next
  }

  sections + List.filled(singles, 1)
}

// This is none if the catalogue can't make the pew with just the singles that it needs.
fn Catalogue.count_sections(self, seats: Int) -> Int? {
  singles = singles_needed(seats, @limit)
  if singles > 0 and not @sizes.has(1) { return none }
  singles + try @fewest[seats - singles]
}

fn Catalogue.empty(table_size: Int, limit: Int) -> Catalogue {
  Catalogue {
    sizes: [],
    limit,
    fewest: List.filled_by(table_size, seats => if seats == 0 { some(0) } else { none }),
  }
}

fn Catalogue.with_size(self, size: Int) -> Catalogue {
  if size == 1 { return Catalogue { ..self, sizes: @sizes + [1] } }

  var fewest = @fewest
  for seats in size..fewest.size {
    rest = fewest[seats - size] else continue
    if fewest[seats] is some(count) and count <= rest { continue }
    fewest[seats] = rest + 1
  }

  Catalogue { sizes: @sizes + [size], limit: @limit, fewest }
}

type Search { demand: Demand, setup_cost: Int, largest: Int, best: Choice? = none }
  claim if @best is some(choice) { choice.catalogue.is_within(@largest) }

// Tries every way to add sizes of at most `up_to` seats to the catalogue.
fn Search.extend(edit self, base: Catalogue, up_to: Int) {
  proved require base.is_within(@largest), up_to <= @largest

  if base.sizes.size == max_sizes { return }

  for size in reverse 1..=up_to {
    // A smaller size can't lower this bound, so the rest of the loop would be no better.
    bound = @least_cost(base.sizes.first() else size, base.sizes.size + 1)
    if @best is some(best) and bound > best.rank.cost { return }

    catalogue = base.with_size(size)
    @consider(catalogue)
    @extend(catalogue, size - 1)
  }
}

// What the job would cost if every section could be of the largest size.
fn Search.least_cost(self, largest: Int, size_count: Int) -> Int {
  var cost = @setup_cost * size_count
  for seats, count in @demand.pews { cost += count * seats.ceil_div(largest) }
  cost
}

fn Search.consider(edit self, catalogue: Catalogue) {
  proved require catalogue.is_within(@largest)

  rank = @rank(catalogue) else return
  if @best is some(best) and best.rank <= rank { return }
  @best = Choice { catalogue, rank }
}

// This is none if there's a pew that the catalogue can't make.
fn Search.rank(self, catalogue: Catalogue) -> Rank? {
  sizes = catalogue.sizes
  var cost = @setup_cost * sizes.size
  for seats, count in @demand.pews {
    if count > 0 { cost += count * try catalogue.count_sections(seats) }
  }

  smallest = sizes[sizes.size - 1]
  Rank { cost, size_count: sizes.size, spread: sizes[0] - smallest }
}
