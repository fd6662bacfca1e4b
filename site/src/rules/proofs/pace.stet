part of team

// The proof that the middle of the sorted times is their median.

spec fn is_ascending(times: [Length]) -> Bool {
  every later in 0..times.size {
    every earlier in 0..later { times[earlier] <= times[later] }
  }
}

proof fn middle_of_sorted(times: [Length], middle: Int) {
  require times.size > 0 and is_ascending(times)
  require times[(times.size - 1) / 2] <= middle <= times[times.size / 2]
  claim has_rank(times[(times.size - 1) / 2], (times.size - 1) / 2, times)
  claim has_rank(times[times.size / 2], times.size / 2, times)
  claim 2 * times.count(it => it <= middle) >= times.size
  claim 2 * times.count(it => it >= middle) >= times.size

  counts_around(times, times.size / 2, middle)
}

proof fn counts_around(times: [Length], at: Int, middle: Int) {
  require 0 <= at < times.size and is_ascending(times)
  claim has_rank(times[at], at, times)
  claim if times[at] <= middle { times.count(it => it <= middle) > at }
  claim if times[at] >= middle { times.count(it => it >= middle) >= times.size - at }
}
