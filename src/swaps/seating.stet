// Gives as many offers as it can a seat each, by augmenting paths, as mix.stet fills positions.
//
// It ignores circles, rest and mix, so no plan can serve more. That spares the search from trying
// every way to pair nine people who want nights with seven who want days.

internal type Seating {
  choices: [List<Int>],   // for each offer, those whose seats it could take
  takers: List<Int?>,     // by seat
  asked_for: List<Int?>,  // by seat, the last newcomer for whom it was asked for
}

internal fn Seating.new(choices: [List<Int>]) -> Seating {
  nobody: List<Int?> = List.filled(choices.size, none)
  Seating { choices, takers: nobody, asked_for: nobody }
}

// Returns whether this offer can have a seat as well as all those that have one.
internal fn Seating.add(edit self, offer: Int, edit work: Int) -> Bool {
  @move(offer, offer, edit work)
}

fn Seating.move(edit self, offer: Int, newcomer: Int, edit work: Int) -> Bool {
  seats = @choices[offer][..]
  work += seats.size
  seat = seats.first_where(seat => @takers[seat] is none)
    else seats.first_where(seat => @free(seat, newcomer, edit work))
    else return false
  @takers[seat] = offer
  true
}

// Moves the seat's taker to another one, if it can.
fn Seating.free(edit self, seat: Int, newcomer: Int, edit work: Int) -> Bool {
  if @asked_for[seat] == newcomer { return false }
  @asked_for[seat] = newcomer
  @takers[seat] is some(taker) and @move(taker, newcomer, edit work)
}
