// Finds the set of shims with the highest score, given the options for each place in it.
// prefer.stet says where this fits in.
//
// A set's score is the sum of its shims' scores, less the overlap of each shim with the next. So
// dynamic programming can work down from the thickest place, and find the best shim to follow each
// option. A thicker option never has a thinner follower, which saves trying every pair.
import big { Integer }
import ./fit { Thickness }
import ./score { Scores }
import ./shim_sets { fits_in_a_list, shims_ascend, sorts_first }

part proofs/center

// An option for one place, and the highest score of that shim and any that can follow it.
data Tail { shim: Thickness, score: Integer }

// Each place has options in order, and its last is thicker than all those for the place before.
pub spec fn are_options(options: [[Thickness]]) -> Bool {
  (every shims in options { shims.size > 0 and shims.is_sorted() })
    and every place in 1..options.size {
      every shim in options[place - 1] { shim < options[place][options[place].size - 1] }
    }
}

// The set has one of the options for each place, and ascends.
pub spec fn is_pick(options: [[Thickness]], shims: [Thickness]) -> Bool {
  shims.size == options.size
    and shims_ascend(shims)
    and every place in 0..shims.size { options[place].has(shims[place]) }
}

// The chosen set scores more, or as much and is the thinner one.
pub spec fn beats(scores: Scores, chosen: [Thickness], other: [Thickness]) -> Bool {
  lead = scores.of_set(chosen) - scores.of_set(other)
  lead > 0 or (lead == 0 and sorts_first(chosen, other))
}

// Picks one shim from each of `options`, each thicker than the one before. Of the sets with the
// highest score, it returns the thinnest.
pub fn best_set(scores: Scores, options: [[Thickness]]) -> List<Thickness> {
  proved require are_options(options)
  claim is_pick(options, result)
  claim every other: List<Thickness> {
    if is_pick(options, other) { beats(scores, result, other) }
  }

  last = options.last() else return []
  var tails = last.map(shim => Tail { shim, score: scores.of_shim(shim) })
  var followers = List<List<Size>>()
  proof last_tails(scores, options[options.size - 1..], tails)
  for place in reverse 0..options.size - 1 {
    invariant followers.size == options.size - 1 - place

    // Each tail has the score of the best set from here on that begins with its shim.
    invariant are_tails(scores, options[place..], followers, tails)

    var found = List<Size>()
    add_followers(edit found, scores, options[place], tails, 0, tails.size - 1)
    spec shorter = tails
    tails = extended(scores, options[place], tails, found)
    proof longer_tails(scores, options[place..], followers, shorter, found, tails)
    followers.push(found)
  }

  // A shim of 0 rescues nothing, so what follows it best is the best first shim.
  first = best_follower(scores, 0, tails, 0, tails.size - 1)
  prove every other: List<Thickness> {
    if is_pick(options, other) { beats(scores, path(options, followers, first), other) }
  } by {
    follower_is_best(scores, options, followers, tails, 0, first, other)
    scores.zero_overlaps_nothing(other[0])
    scores.zero_overlaps_nothing(tails[first].shim)
  }

  follow(options, followers, first)
}

// What a tail adds to the score of a thinner shim.
fn Tail.gain(self, scores: Scores, shim: Int) -> Integer {
  proved require shim <= @shim
  claim result.value() == gain_of(scores, shim, self)

  @score.sub(scores.overlap(shim, @shim))
}

// The index of the tail in `from..=to` that adds the most to this shim, or the first if they tie.
fn best_follower(scores: Scores, shim: Int, tails: [Tail], from: Size, to: Size) -> Size {
  proved require from <= to < tails.size and tails_ascend(tails)
  proved require beats_earlier(scores, shim, tails, from)
    and holds_off_later(scores, shim, tails, to)
  claim from <= result <= to and is_follower(scores, shim, tails, result)

  var best = to, most = tails[to].gain(scores, shim)
  for at in reverse from..to {
    invariant at <= best <= to
      and most.value() == gain_of(scores, shim, tails[best])
      and tails[best].shim > shim

    // Of the tails tried so far, `best` is the first that adds the most.
    invariant every later in at..tails.size { gain_of(scores, shim, tails[later]) <= most.value() }
    invariant every earlier in at..best { gain_of(scores, shim, tails[earlier]) < most.value() }

    if tails[at].shim <= shim { break }
    gain = tails[at].gain(scores, shim)
    if gain.compare(most) >= 0 {
      best = at
      most = gain
    }
  }

  best
}

// Adds each shim's best follower to `found`, given that they're all in `from..=to`.
fn add_followers(
  edit found: List<Size>,
  scores: Scores,
  shims: [Thickness],
  tails: [Tail],
  from: Size,
  to: Size,
) {
  proved require from <= to < tails.size and tails_ascend(tails) and shims.is_sorted()
  proved require every shim in shims {
    beats_earlier(scores, shim, tails, from) and holds_off_later(scores, shim, tails, to)
  }

  claim found.size == (old found).size + shims.size and found[..(old found).size] == old found
  claim are_followers(scores, shims, tails, found[(old found).size..])

  if shims.is_empty() { return }
  middle = shims.size / 2
  best = best_follower(scores, shims[middle], tails, from, to)
  prove every shim in shims[..middle] { holds_off_later(scores, shim, tails, best) } by {
    followers_ascend(scores, tails, shims[middle], best, shim)
  }

  prove every shim in shims[middle + 1..] { beats_earlier(scores, shim, tails, best) } by {
    followers_ascend(scores, tails, shims[middle], best, shim)
  }

  add_followers(edit found, scores, shims[..middle], tails, from, best)
  found.push(best)
  add_followers(edit found, scores, shims[middle + 1..], tails, best, to)
}

// Puts each shim in front of the tail that follows it best.
fn extended(scores: Scores, shims: [Thickness], tails: [Tail], followers: [Size]) -> List<Tail> {
  proved require are_followers(scores, shims, tails, followers)
  claim are_extended(scores, shims, tails, followers, result)

  var longer = List<Tail>()
  for at, shim in shims {
    score = scores.of_shim(shim).add(tails[followers[at]].gain(scores, shim))
    longer.push(Tail { shim, score })
  }

  longer
}

// Collects the set that begins with `options[0][first]`. The last of `followers` is for that place.
fn follow(options: [[Thickness]], followers: [List<Size>], first: Size) -> List<Thickness> {
  proved require followers.size == options.size - 1
  claim result == path(options, followers, first)

  var at = first, shims: List<Thickness> = [options[0][first]]
  for place in 1..options.size {
    invariant shims.size == place
      and at < options[place - 1].size
      and shims[place - 1] == options[place - 1][at]
    invariant shims[..place - 1] + path(options[place - 1..], followers[..options.size - place], at)
      == path(options, followers, first)

    at = followers[followers.size - place][at]
    shims.push(options[place][at])
  }

  shims
}
