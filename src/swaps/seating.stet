// Gives as many offers as it can a seat each, by augmenting paths, as mix.stet fills positions.
//
// It ignores circles, rest and mix, so no plan can serve more. That spares the search from trying
// every way to pair nine people who want nights with seven who want days.

internal type Seating {
  choices: [List<Int>],         // for each offer, those whose seats it could take
  pub readonly count: Int = 0,  // how many offers have a seat
  taken_by: List<Int?>,         // by seat
  asked_at: List<Int?>,         // by seat, the count when it was last asked for
}

internal fn Seating.new(choices: [List<Int>]) -> Seating {
  nobody: List<Int?> = List.filled(choices.size, none)
  Seating { choices, taken_by: nobody, asked_at: nobody }
}

// Returns whether this offer can have a seat as well as all those that have one.
internal fn Seating.add(edit self, offer: Int, edit work: Int) -> ignorable Bool {
  if not @move(offer, edit work) { return false }
  @count += 1
  true
}

fn Seating.move(edit self, offer: Int, edit work: Int) -> Bool {
  seats = @choices[offer][..]
  work += seats.size
  seat = seats.first_where(seat => @taken_by[seat] is none)
    else seats.first_where(seat => @free(seat, edit work))
    else return false
  @taken_by[seat] = offer
  true
}

// Moves the seat's taker to another one, if it can. Asking again is no use until someone has moved.
fn Seating.free(edit self, seat: Int, edit work: Int) -> Bool {
  if @asked_at[seat] == @count { return false }
  @asked_at[seat] = @count
  @taken_by[seat] is some(taker) and @move(taker, edit work)
}
