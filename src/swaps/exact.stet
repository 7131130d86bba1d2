// Finds the best plan that a pool of trades can make, unless that takes too much work.
//
// It settles the three rules for a better plan in turn. Each comes down to asking, again and again,
// whether the draft can be completed to a plan that serves so many offers, and certain ones. A
// trade is its place in the pool.
import ./draft { Draft, Moves, circle_of, next_in }
import ./seating { Seating }
import ./work { per_choice, per_new_list }

internal type Exact {
  pool: [List<Int>],
  draft: Draft,
  max_work: Int,
  pub readonly best: Moves,
  is_required: List<Bool>,  // by offer
  failures: List<Int>,      // by offer, how often the search has had to turn back there
}

type CutShort {}

// `start` is a plan that's allowed, and `blank` is an empty draft.
internal fn Exact.new(
  pool: [List<Int>],
  take start: Moves,
  take blank: Draft,
  max_work: Int,
) -> Exact {
  is_required = List.filled(start.size, false)
  failures = List.filled(start.size, 0)
  Exact { pool, draft: blank, max_work, best: start, is_required, failures }
}

// Runs the search. If it's cut short, `best` is still allowed, and at least as good as it was.
internal fn Exact.finishes(edit self) -> Bool {
  @run() catch _ { return false }
  true
}

fn Exact.run(edit self) fails CutShort {
  var trades = List.filled_by(@pool.size, trade => trade)
  while @can_serve(@most_served() + 1, edit trades) {}

  @serve_oldest(edit trades)
  @take_first_listed(trades.sorted())
}

fn Exact.most_served(self) -> Int { @best.count(to => to is not none) }

// Requires each offer in turn that can be served along with the older ones, and drops the trades of
// the others.
fn Exact.serve_oldest(edit self, edit trades: List<Int>) fails CutShort {
  for offer in 0..@best.size {
    @is_required[offer] = true
    if @best[offer] is none and not @can_serve(@most_served(), edit trades) {
      @is_required[offer] = false
      trades.retain(trade => not @pool[trade].has(offer))
    }
  }
}

// Goes down the trades, and adds each one to the draft if the required offers can still be served.
fn Exact.take_first_listed(edit self, take trades: List<Int>) fails CutShort {
  while not trades.is_empty() {
    @check_work()
    circle = @pool[trades.remove(0)][..]
    @draft.add(circle)
    var rest = trades.filter(trade => not @draft.clashes_with(@pool[trade]))
    if circle_of(@best, circle[0]) == circle or @can_serve(@most_served(), edit rest) {
      trades = rest.sorted()
    } else {
      @draft.remove(circle)
    }
  }
}

fn Exact.check_work(self) fails CutShort {
  if @draft.work > @max_work { fail CutShort {} }
}

// Tries to complete the draft to a plan that serves `goal` offers, including the required ones, and
// makes that the best. None of the trades may clash with the draft. It reorders them.
fn Exact.can_serve(edit self, goal: Int, edit trades: [Int]) -> Bool fails CutShort {
  @check_work()
  offer = match @outlook(goal, trades) {
    :hopeless => return false
    :decide(offer) => offer
    :complete => {
      @best = @draft.moves
      return true
    }
  }

  others = move_to_front(edit trades, trade => not @pool[trade].has(offer))
  for at in others..trades.size {
    circle = @pool[trades[at]][..]
    @draft.add(circle)
    open = move_to_front(edit trades[..others], trade => not @draft.clashes_with(@pool[trade]))
    is_done = @can_serve(goal, edit trades[..open])
    @draft.remove(circle)
    if is_done { return true }
  }

  @failures[offer] += 1
  not @is_required[offer] and @can_serve(goal, edit trades[..others])
}

type Outlook = hopeless | complete | decide(offer: Int)

// It's only hopeless if no choice of these trades would do. A missing mix isn't, as long as one of
// them could change that crew again.
fn Exact.outlook(edit self, goal: Int, trades: [Int]) -> Outlook {
  offers = List.filled_by(@best.size, offer => offer)
  var choices = List.filled(offers.size, List<Int>())
  for trade in trades {
    circle = @pool[trade][..]
    for at, offer in circle { choices[offer].push(next_in(circle, at)) }
    @draft.work += per_choice * circle.size
  }

  @draft.work += per_new_list * offers.size
  for shift in 0..@draft.shift_count() {
    is_settled = @draft.offers_of(shift).all(offer => choices[offer].is_empty())
    if is_settled and not @draft.keeps_mix(shift) {
      for offer in @draft.offers_of(shift) { @failures[offer] += 1 }
      return :hopeless
    }
  }

  if not @has_seats(goal, choices) { return :hopeless }

  // Starting with the hardest offer finds a dead end soonest.
  hardest = offers
      .filter(offer => not choices[offer].is_empty())
      .min_by(offer => F64(choices[offer].size) / F64(@failures[offer] + 1))
    else return :complete
  :decide(hardest)
}

// There are seats for all the required offers, and for enough others to reach the goal.
fn Exact.has_seats(edit self, goal: Int, choices: [List<Int>]) -> Bool {
  var seating = Seating(choices)
  for offer in 0..choices.size {
    if @draft.serves(offer) or not @is_required[offer] { continue }
    if not seating.add(offer, edit @draft.work) {
      @failures[offer] += 1
      return false
    }
  }

  for offer in 0..choices.size {
    if not @is_required[offer] { seating.add(offer, edit @draft.work) }
  }

  @draft.served + seating.count >= goal
}

// Returns how many items pass the test.
fn move_to_front(edit items: [Int], passes: fn(Int) -> Bool) -> Int {
  var count = 0
  for at in 0..items.size {
    if passes(items[at]) {
      items.swap(count, at)
      count += 1
    }
  }

  count
}
