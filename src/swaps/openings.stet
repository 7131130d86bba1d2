// What a draft still leaves open, for a search that only adds to it and is never cut short.
//
// The offers that are left over can have billions of circles that all spoil some mix. But a move
// that needs no partner can be judged by itself, and figure eights can be found without trying
// circles. partners.stet explains both, and the words for the four people in a figure eight.
import ./circles { Circles }
import ./draft { Draft }
import ./partners { eight_size }

internal type Openings {
  circles: read Circles,
  blank: Draft,  // stays empty, to judge a circle by itself
  stand_ins: List<List<Int>>,  // by offer, the kinds that can take its seat without a partner
  fitting: List<List<Int>>,  // by offer, those of them that the draft has left room for
  known_joiners: Map<Int, List<List<Int>>> = Map(),  // by mate, what `plain_joiners` has found
}

// The draft starts out empty, and only `add` may change it.
internal fn Openings.new(circles: Circles, take blank: Draft) -> Openings {
  var stand_ins = List.filled(blank.offers.size, List<Int>())
  for from, links in circles.links {
    for link in links {
      if not link.needs_partner { stand_ins[link.to].push_unique(blank.offers[from].kind) }
    }
  }

  Openings { circles, blank, stand_ins, fitting: stand_ins }
}

internal fn Openings.add(edit self, circle: [Int], edit draft: Draft) {
  draft.add(circle)
  @known_joiners.clear()
  for offer in circle.flat_map(member => copy draft.crew_of(member)) {
    @fitting[offer] = @stand_ins[offer].filter(
      kind => not draft.serves(offer) and draft.keeps_mix_with([(kind, offer)])
    )
  }
}

// As a trade's only change to that crew, the move keeps its mix, both with the draft and without.
internal fn Openings.fits_without_partner(self, from: Int, to: Int) -> Bool {
  @fitting[to].has(@blank.offers[from].kind)
}

// The first figure eight in the list that starts from this offer and fits the draft.
internal fn Openings.first_eight(edit self, first: Int, edit draft: Draft) -> List<Int>? {
  for link in @circles.links[first] {
    second = link.to
    if second < first or not @is_open(first, second, edit draft) { continue }

    // The first offer is the leaver, and the second is the partner.
    var found = List<List<Int>>()
    for mate in copy draft.crew_of(first) {
      if mate <= first or not @is_open(second, mate, edit draft) { continue }
      for joiner in @joiners(first, second, mate, edit draft) {
        found.push([first, second, mate, joiner])
      }
    }

    // Or the first is the partner, and the second is the mate.
    for leaver in copy draft.crew_of(second) {
      if leaver <= first or leaver == second or not @is_open(leaver, first, edit draft) { continue }
      for joiner in @joiners(leaver, first, second, edit draft) {
        found.push([first, second, joiner, leaver])
      }
    }

    for circle in found.sorted() {
      if circle.min() == first
          and Set.of(circle.map(offer => draft.offers[offer].volunteer)).size == eight_size
          and draft.fits(circle)
          and @blank.fits(circle) {
        return circle
      }
    }
  }

  none
}

// The joiners who might complete a figure eight with these three. Each is either in the partner's
// crew, or in one that changes only once.
fn Openings.joiners(
  edit self,
  leaver: Int,
  partner: Int,
  mate: Int,
  edit draft: Draft,
) -> List<Int> {
  var found = List<Int>()
  for joiner in copy draft.crew_of(partner) {
    if joiner != partner
        and @is_open(mate, joiner, edit draft)
        and @is_open(joiner, leaver, edit draft) {
      found.push(joiner)
    }
  }

  if not @fits_without_partner(leaver, partner) { return found }

  if not @known_joiners.has(mate) { @known_joiners[mate] = @plain_joiners(mate, edit draft) }
  for alike in @known_joiners[mate] {
    moves = [(partner, mate), (alike[0], leaver)]
    if draft.keeps_mix_with(moves) and @blank.keeps_mix_with(moves) {
      found += alike.filter(joiner => @circles.link(joiner, leaver) is not none)
    }
  }

  found
}

// The joiners who could come to the mate's crew, and whose seat the mate could take without needing
// a partner there, grouped by kind.
fn Openings.plain_joiners(edit self, mate: Int, edit draft: Draft) -> List<List<Int>> {
  crew = copy draft.crew_of(mate)
  var by_kind = Map<Int, List<Int>>()
  for link in @circles.links[mate] {
    joiner = link.to
    if @fits_without_partner(mate, joiner)
        and draft.can_move(mate, joiner)
        and crew.any(leaver => leaver != mate and @is_open(joiner, leaver, edit draft)) {
      by_kind.get_or_insert(draft.offers[joiner].kind, []).push(joiner)
    }
  }

  by_kind.values()
}

// The offers are linked, and the move doesn't clash with the draft.
fn Openings.is_open(self, from: Int, to: Int, edit draft: Draft) -> Bool {
  not draft.serves(to) and draft.can_move(from, to) and @circles.link(from, to) is not none
}
