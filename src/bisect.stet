// Searches a range of whole numbers by halving it.

// The greatest number under `limit` that fits, or 0 if none does. If a number fits, every smaller
// one has to.
pub fn greatest(limit: Int, fits: fn(Int) -> Bool) -> Int {
  claim result >= 0

  var low = 0, high = limit
  while high - low > 1 {
    middle = (low + high) / 2
    if fits(middle) { low = middle } else { high = middle }
  }

  low
}
