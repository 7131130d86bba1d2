// Improves a plan when there are too many trades to try every choice of them.
//
// Each round forces in a trade for an offer that isn't served, drops the trades in its way, and
// serves their offers again where it can. Rounds that break even are kept, as are a few that lose
// an offer, since that's how the plan gets out of a dead end.
import random
import ./draft { Draft, Moves, circle_of, circles_of }
import ./work { per_new_list }

const one_loss_in = 30  // how rarely a round that loses an offer is kept

type Improver {
  pool: [List<Int>],
  trades_by_offer: List<List<Int>>,
  draft: Draft,
  rng: random.Rng = random.new(1),  // The seed is fixed, so that the answer is too.
}

// Returns an allowed plan that serves more offers than `start`, or else `start`.
internal fn improved(pool: [List<Int>], start: Moves, take blank: Draft, max_work: Int) -> Moves {
  var trades_by_offer = List.filled(start.size, List<Int>())
  for trade, circle in pool {
    for offer in circle { trades_by_offer[offer].push(trade) }
  }

  for circle in circles_of(start) { blank.add(circle) }

  servable = List
    .filled_by(start.size, offer => offer)
    .filter(offer => not trades_by_offer[offer].is_empty())
  ceiling = servable.count(offer => start[offer] is none) + blank.served
  var improver = Improver { pool, trades_by_offer, draft: blank }
  var best = copy start, most = improver.draft.served
  while improver.draft.work < max_work and most < ceiling {
    offer = servable[improver.rng.below(servable.size)]
    improver.draft.work += 1
    if not improver.draft.serves(offer) { improver.try_serving(offer) }
    if improver.draft.served > most { (best, most) = (improver.draft.moves, improver.draft.served) }
  }

  best
}

fn Improver.try_serving(edit self, offer: Int) {
  trades = @trades_by_offer[offer][..]
  forced = @pool[trades[@rng.below(trades.size)]][..]
  had = @draft.served
  var dropped = List<List<Int>>(), added = List<Int>()
  for member in forced {
    if not @draft.serves(member) { continue }
    circle = circle_of(@draft.moves, member)
    @draft.remove(circle)
    dropped.push(circle)
  }

  @draft.work += per_new_list * (dropped.size + 1)
  if not @draft.clashes_with(forced) {
    @draft.add(forced)
    var freed = dropped.join([])
    @rng.shuffle(edit freed)
    for member in freed {
      if @serve_again(member) is some(trade) { added.push(trade) }
    }

    is_worth_it =
      @draft.served >= had or (@draft.served == had - 1 and @rng.below(one_loss_in) == 0)
    if is_worth_it and @draft.keeps_mixes(forced) and @draft.keeps_mixes(freed) { return }

    for trade in added { @draft.remove(@pool[trade]) }
    @draft.remove(forced)
  }

  for circle in dropped { @draft.add(circle) }
}

// Adds a trade that fits and serves this offer, if it isn't served yet.
fn Improver.serve_again(edit self, offer: Int) -> Int? {
  if @draft.serves(offer) { return none }

  trades = @trades_by_offer[offer][..]
  start = @rng.below(trades.size + 1)  // A pool that isn't whole may have no trade for it.
  for tried in 0..trades.size {
    trade = trades[(start + tried) % trades.size]
    if @draft.fits(@pool[trade]) {
      @draft.add(@pool[trade])
      return trade
    }
  }

  none
}
