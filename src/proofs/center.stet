// Why following the best followers gives the set with the highest score.
part of center

spec fn gain_of(scores: Scores, shim: Int, tail: Tail) -> Int {
  tail.score.value() - scores.shared(shim, tail.shim)
}

spec fn tails_ascend(tails: [Tail]) -> Bool {
  every later in 0..tails.size {
    every earlier in 0..later { tails[earlier].shim <= tails[later].shim }
  }
}

// This tail adds more to the shim than any earlier one that could follow it.
spec fn beats_earlier(scores: Scores, shim: Int, tails: [Tail], at: Int) -> Bool {
  0 <= at < tails.size and every earlier in 0..at {
    if tails[earlier].shim > shim {
      gain_of(scores, shim, tails[earlier]) < gain_of(scores, shim, tails[at])
    }
  }
}

// This tail can follow the shim, and no later one adds more.
spec fn holds_off_later(scores: Scores, shim: Int, tails: [Tail], at: Int) -> Bool {
  0 <= at < tails.size and tails[at].shim > shim and every later in at..tails.size {
    gain_of(scores, shim, tails[later]) <= gain_of(scores, shim, tails[at])
  }
}

spec fn is_follower(scores: Scores, shim: Int, tails: [Tail], at: Int) -> Bool {
  beats_earlier(scores, shim, tails, at) and holds_off_later(scores, shim, tails, at)
}

spec fn are_followers(
  scores: Scores,
  shims: [Thickness],
  tails: [Tail],
  followers: [Size],
) -> Bool {
  followers.size == shims.size
    and every at in 0..shims.size { is_follower(scores, shims[at], tails, followers[at]) }
}

// A thinner shim's follower is no later than this one's, and a thicker shim's is no earlier.
proof fn followers_ascend(scores: Scores, tails: [Tail], shim: Int, best: Int, other: Int) {
  require tails_ascend(tails), is_follower(scores, shim, tails, best)
  claim if other <= shim { holds_off_later(scores, other, tails, best) }
  claim if other >= shim { beats_earlier(scores, other, tails, best) }

  if other <= shim {
    prove every later in best..tails.size {
      gain_of(scores, other, tails[later]) <= gain_of(scores, other, tails[best])
    } by {
      scores.nesting_overlaps_more(other, shim, tails[best].shim, tails[later].shim)
    }
  }

  if other >= shim {
    prove every earlier in 0..best {
      if tails[earlier].shim > other {
        gain_of(scores, other, tails[earlier]) < gain_of(scores, other, tails[best])
      }
    } by {
      scores.nesting_overlaps_more(shim, other, tails[earlier].shim, tails[best].shim)
    }
  }
}

spec fn are_extended(
  scores: Scores,
  shims: [Thickness],
  tails: [Tail],
  followers: [Size],
  longer: [Tail],
) -> Bool {
  longer.size == shims.size and followers.size == shims.size and every at in 0..shims.size {
    followers[at] < tails.size
      and longer[at].shim == shims[at]
      and longer[at].score.value()
        == scores.shared(shims[at], shims[at]) + gain_of(scores, shims[at], tails[followers[at]])
  }
}

// The set that begins with `options[0][at]`, and goes on by the followers, from the last of them.
spec fn path(options: [[Thickness]], followers: [List<Size>], at: Int) -> [Thickness] {
  decreases options.size

  if options.size == 0 or not (0 <= at < options[0].size) { return [] }
  if followers.size == 0 or at >= followers[followers.size - 1].size { return [options[0][at]] }
  [options[0][at]]
    + path(options[1..], followers[..followers.size - 1], followers[followers.size - 1][at])
}

// `shims` is the best pick that begins with the tail's shim, and the tail has its score.
spec fn is_tail(scores: Scores, options: [[Thickness]], tail: Tail, shims: [Thickness]) -> Bool {
  options.size > 0
    and is_pick(options, shims)
    and shims[0] == tail.shim
    and tail.score.value() == scores.of_set(shims)
    and every other: List<Thickness> {
      if is_pick(options, other) and other[0] == tail.shim { beats(scores, shims, other) }
    }
}

spec fn are_tails(
  scores: Scores,
  options: [[Thickness]],
  followers: [List<Size>],
  tails: [Tail],
) -> Bool {
  options.size > 0
    and tails.size == options[0].size
    and tails_ascend(tails)
    and (every at in 0..tails.size { tails[at].shim == options[0][at] })
    and every at in 0..tails.size {
      is_tail(scores, options, tails[at], path(options, followers, at))
    }
}

proof fn last_tails(scores: Scores, options: [[Thickness]], tails: [Tail]) {
  require options.size == 1, options[0].is_sorted(), tails.size == options[0].size
  require every at, tail in tails {
    tail.shim == options[0][at] and tail.score.value() == scores.shared(tail.shim, tail.shim)
  }

  claim are_tails(scores, options, [], tails)

  prove every at in 0..tails.size {
    is_tail(scores, options, tails[at], path(options, [], at))
  } by {
    scores.split_off_thinnest([options[0][at]])
  }
}

// No other pick adds more to a shim than its follower's path does.
proof fn follower_is_best(
  scores: Scores,
  options: [[Thickness]],
  followers: [List<Size>],
  tails: [Tail],
  shim: Int,
  best: Int,
  other: [Thickness],
) {
  require are_tails(scores, options, followers, tails), is_follower(scores, shim, tails, best)
  require is_pick(options, other), other[0] > shim, fits_in_a_list(other.size)
  claim scores.of_set(other) - scores.shared(shim, other[0]) <= gain_of(scores, shim, tails[best])
  claim if scores.of_set(other) - scores.shared(shim, other[0])
      == gain_of(scores, shim, tails[best]) {
    sorts_first(path(options, followers, best), other)
  }

  if options[0].find(other[0]) is some(at) {
    prove is_tail(scores, options, tails[at], path(options, followers, at))
  }
}

proof fn longer_tail(
  scores: Scores,
  options: [[Thickness]],
  followers: [List<Size>],
  shorter: [Tail],
  best: Int,
  tail: Tail,
) {
  require 1 < options.size, fits_in_a_list(options.size), options[0].has(tail.shim)
  require are_tails(scores, options[1..], followers, shorter),
    is_follower(scores, tail.shim, shorter, best)
  require tail.score.value()
    == scores.shared(tail.shim, tail.shim) + gain_of(scores, tail.shim, shorter[best])
  claim is_tail(scores, options, tail, [tail.shim] + path(options[1..], followers, best))

  rest = path(options[1..], followers, best)
  shims = [tail.shim] + rest
  scores.split_off_thinnest(shims)
  prove every other: List<Thickness> {
    if is_pick(options, other) and other[0] == tail.shim { beats(scores, shims, other) }
  } by {
    follower_is_best(scores, options[1..], followers, shorter, tail.shim, best, other[1..])
  }
}

proof fn longer_tails(
  scores: Scores,
  options: [[Thickness]],
  followers: [List<Size>],
  shorter: [Tail],
  found: List<Size>,
  tails: [Tail],
) {
  require 1 < options.size, fits_in_a_list(options.size), options[0].is_sorted()
  require are_tails(scores, options[1..], followers, shorter)
  require are_followers(scores, options[0], shorter, found),
    are_extended(scores, options[0], shorter, found, tails)
  claim are_tails(scores, options, followers + [found], tails)

  prove every at in 0..tails.size {
    is_tail(scores, options, tails[at], path(options, followers + [found], at))
  } by {
    longer_tail(scores, options, followers, shorter, found[at], tails[at])
  }
}
