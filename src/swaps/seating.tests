import random

// The most of these offers that can each have a seat that isn't taken.
fn most_seated(choices: [List<Int>], taken: [Int]) -> Int {
  seats = choices.first() else return 0
  var most = most_seated(choices[1..], taken)
  for seat in seats {
    if not taken.has(seat) {
      most = max(most, 1 + most_seated(choices[1..], taken + [seat]))
    }
  }

  most
}

test "it seats as many as trying every way does" (seed: u64) {
  var rng = random.new(seed), work = 0
  choices = List.filled_by(7, _ => List.filled_by(rng.below(4), _ => rng.below(7)))
  var seating = Seating(choices)
  for offer in 0..7 {
    seating.add(offer, edit work)
    expect seating.count == most_seated(choices[..=offer], [])
  }
}
