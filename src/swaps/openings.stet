// What a draft still leaves open, for a search that only adds to it and is never cut short.
//
// The offers that are left over can have billions of circles that all spoil some mix. But a circle
// of up to four either changes each crew once, so that each move can be judged by itself, or it's
// one of the figure eights that eights.stet describes, which can be found as two swaps.
import ./circles { Circles }
import ./draft { Draft }

internal type Openings {
  circles: read Circles,
  blank: Draft,  // stays empty, to judge a circle by itself
  stand_ins: List<List<Int>>,  // by offer, the kinds that can take its seat without a partner
  fitting: List<List<Int>>,  // by offer, those of them that the draft has left room for
  swaps: Map<Int, List<List<Int>>> = Map(),  // by offer, what `swaps_of` has found
}

// The draft starts out empty, and only `add` may change it.
internal fn Openings.new(circles: Circles, take blank: Draft) -> Openings {
  var stand_ins = List.filled(blank.offers.size, List<Int>())
  for from, links in circles.links {
    for link in links {
      if not link.needs_partner { stand_ins[link.to].push_unique(blank.offers[from].kind) }
    }
  }

  Openings { circles, blank, stand_ins, fitting: stand_ins }
}

internal fn Openings.add(edit self, circle: [Int], edit draft: Draft) {
  draft.add(circle)
  @swaps.clear()
  for offer in circle.flat_map(member => copy draft.crew_of(member)) {
    @fitting[offer] = @stand_ins[offer].filter(
      kind => not draft.serves(offer) and draft.keeps_mix_with([(kind, offer)])
    )
  }
}

// As a trade's only change to that crew, the move keeps its mix, both with the draft and without.
internal fn Openings.keeps_mix(self, from: Int, to: Int) -> Bool {
  @fitting[to].has(@blank.offers[from].kind)
}

// The first figure eight in the list that starts from this offer and fits the draft.
internal fn Openings.first_eight(edit self, first: Int, edit draft: Draft) -> List<Int>? {
  for link in @circles.links[first] {
    second = link.to
    if second < first or not @is_open(first, second, edit draft) { continue }

    var found = List<List<Int>>()
    for mate in copy draft.crew_of(first) {
      if mate <= first or not @is_open(second, mate, edit draft) { continue }
      for last in @fourths(first, second, mate, edit draft) {
        found.push([first, second, mate, last])
      }
    }

    for mate in copy draft.crew_of(second) {
      if mate <= first or mate == second or not @is_open(mate, first, edit draft) { continue }
      for third in @fourths(mate, first, second, edit draft) {
        found.push([first, second, third, mate])
      }
    }

    for circle in found.sorted() {
      if circle.min() == first
          and Set.of(circle.map(offer => draft.offers[offer].volunteer)).size == 4
          and draft.fits(circle)
          and @blank.fits(circle) {
        return circle
      }
    }
  }

  none
}

// `one` takes the seat of `guest`, who takes that of `mate` in one's crew. These are the offers
// that might close that circle: either in the guest's crew, or in one that changes only once.
fn Openings.fourths(edit self, one: Int, guest: Int, mate: Int, edit draft: Draft) -> List<Int> {
  var found = List<Int>()
  for other in copy draft.crew_of(guest) {
    if other != guest and @is_open(mate, other, edit draft) and @is_open(other, one, edit draft) {
      found.push(other)
    }
  }

  if not @keeps_mix(one, guest) { return found }

  if not @swaps.has(mate) { @swaps[mate] = @swaps_of(mate, edit draft) }
  for alike in @swaps[mate] {
    moves = [(guest, mate), (alike[0], one)]
    if draft.keeps_mix_with(moves) and @blank.keeps_mix_with(moves) {
      found += alike.filter(other => @circles.link(other, one) is not none)
    }
  }

  found
}

// The offers whose seat this one could take, and that could come to its crew, grouped by kind.
fn Openings.swaps_of(edit self, offer: Int, edit draft: Draft) -> List<List<Int>> {
  crew = copy draft.crew_of(offer)
  var by_kind = Map<Int, List<Int>>()
  for link in @circles.links[offer] {
    other = link.to
    if @keeps_mix(offer, other)
        and draft.can_move(offer, other)
        and crew.any(mate => mate != offer and @is_open(other, mate, edit draft)) {
      by_kind.get_or_insert(draft.offers[other].kind, []).push(other)
    }
  }

  by_kind.values()
}

// The offers are linked, and the move doesn't clash with the draft.
fn Openings.is_open(self, from: Int, to: Int, edit draft: Draft) -> Bool {
  not draft.serves(to) and draft.can_move(from, to) and @circles.link(from, to) is not none
}
