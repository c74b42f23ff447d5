// Finds the set of shims with the highest score, given the options for each place in it.
//
// A set's score is the sum of its shims' scores, less the overlap of each shim with the next. So
// dynamic programming can work down from the thickest place, and find the best shim to follow each
// option. A thicker option never has a thinner follower, which saves trying every pair.
import big { Integer }
import ./score { Scores }

// An option for one place, and the highest score of that shim and any that can follow it.
data Tail { shim: Int, score: Integer }

// Picks one shim from each of `options`, each thicker than the one before. Of the sets with the
// highest score, it returns the thinnest.
pub fn best_set(scores: Scores, options: [[Int]]) -> List<Int> {
  last = options.last() else return []
  var tails = last.map(shim => Tail { shim, score: scores.overlap(shim, shim) })
  var followers = List<List<Size>>()
  for place in reverse 0..options.size - 1 {
    var found = List<Size>()
    add_followers(edit found, scores, options[place], tails, 0, tails.size - 1)
    tails = extended(scores, options[place], tails, found)
    followers.push(found)
  }

  // A shim of 0 rescues nothing, so what follows it best is the best first shim.
  follow(options, followers, best_follower(scores, 0, tails, 0, tails.size - 1))
}

// What a tail adds to the score of a thinner shim.
fn Tail.gain(self, scores: Scores, shim: Int) -> Integer {
  proved require shim <= @shim

  @score.sub(scores.overlap(shim, @shim))
}

// The index of the tail in `from..=to` that adds the most to this shim, or the first if they tie.
fn best_follower(scores: Scores, shim: Int, tails: [Tail], from: Size, to: Size) -> Size {
  var best = to, most = tails[to].gain(scores, shim)
  for at in reverse from..to {
    if tails[at].shim <= shim { break }
    gain = tails[at].gain(scores, shim)
    if gain.compare(most) >= 0 {
      best = at
      most = gain
    }
  }

  best
}

// Adds each shim's best follower to `found`, given that they're all in `from..=to`.
fn add_followers(
  edit found: List<Size>,
  scores: Scores,
  shims: [Int],
  tails: [Tail],
  from: Size,
  to: Size,
) {
  if shims.is_empty() { return }
  middle = shims.size / 2
  best = best_follower(scores, shims[middle], tails, from, to)
  add_followers(edit found, scores, shims[..middle], tails, from, best)
  found.push(best)
  add_followers(edit found, scores, shims[middle + 1..], tails, best, to)
}

// Puts each shim in front of the tail that follows it best.
fn extended(scores: Scores, shims: [Int], tails: [Tail], followers: [Size]) -> List<Tail> {
  var longer = List<Tail>()
  for at, shim in shims {
    score = scores.overlap(shim, shim).add(tails[followers[at]].gain(scores, shim))
    longer.push(Tail { shim, score })
  }

  longer
}

// Collects the set that begins with `options[0][first]`. The last of `followers` is for that place.
fn follow(options: [[Int]], followers: [List<Size>], first: Size) -> List<Int> {
  var at = first, shims: List<Int> = [options[0][first]]
  for place in 1..options.size {
    at = followers[followers.size - place][at]
    shims.push(options[place][at])
  }

  shims
}
