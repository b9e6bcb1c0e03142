// How products of counts compare.
part of combinations

pub spec fn product_of(counts: [Int]) -> Int {
  claim if every each in counts { each >= 1 } { result >= 1 }

  last = counts.last() else return 1
  product_of(counts[..counts.size - 1]) * last
}

spec fn largest(lengths: [Int]) -> Int {
  claim result >= 0 and every length in lengths { length <= result }
  claim result == 0 or lengths.has(result)

  last = lengths.last() else return 0
  max(largest(lengths[..lengths.size - 1]), last)
}

// True if each count has a bound, and is within it.
pub spec fn are_bounded(counts: [Int], bounds: [Int]) -> Bool {
  counts.size <= bounds.size
    and (every bound in bounds { bound >= 1 })
    and every i in 0..counts.size { 0 <= counts[i] <= bounds[i] }
}

pub proof fn product_is_bounded(counts: [Int], bounds: [Int]) {
  claim if are_bounded(counts, bounds) { 0 <= product_of(counts) <= product_of(bounds) }

  if bounds.size > 0 and are_bounded(counts, bounds) {
    end = bounds.size - 1
    if counts.size > end {
      product_is_bounded(counts[..end], bounds[..end])
    } else {
      product_is_bounded(counts, bounds[..end])
    }
  }
}

pub proof fn next_factor(counts: [Int], at: Int) {
  require 0 <= at < counts.size
  claim product_of(counts[..at + 1]) == product_of(counts[..at]) * counts[at]
  claim if every each in counts { each >= 1 } {
    counts[at] <= product_of(counts[..at + 1]) <= product_of(counts)
  }
}

pub proof fn product_in_two(counts: [Int], at: Int) {
  require 0 <= at <= counts.size
  claim product_of(counts) == product_of(counts[..at]) * product_of(counts[at..])

  if at < counts.size { product_in_two(counts[..counts.size - 1], at) }
}
