// Goes through the trades that `find_trades` lists, in the same order, as circles of numbers.
//
// It shares `way_back_to` and `can_close` with the search in circles.stet, but has its own walk
// along the links. That search is proved to miss nothing, and builds and judges each trade in full,
// which would take minutes for the millions in a busy month. This walk judges them by their
// numbers, passes over those that clash with a draft, and stops at a limit on its work.
// listing.tests checks that the two agree.
import ./circles { Circles, Link }
import ./draft { Draft }
import ./openings { Openings }
import ./partners { partnering }
import ./work { per_path_item }

internal type Listing {
  circles: read Circles,
  blank: Draft,  // stays empty, to judge a circle by itself
  max_size: Int,
}

internal fn Listing.new(circles: Circles, take blank: Draft) -> Listing {
  volunteers = Set.of(blank.offers.map(offer => offer.volunteer))
  Listing { circles, blank, max_size: min(circles.max_people, volunteers.size) }
}

// Goes down the whole list, and adds each trade that still fits to a draft that starts empty.
internal fn Listing.add_what_fits(edit self, edit draft: Draft) {
  var openings = Openings(@circles, @blank)
  for size in 2..@max_size + 1 {
    for first in 0..draft.offers.size {
      if draft.serves(first) { continue }
      if @first_that_fits(first, size, edit openings, edit draft) is some(circle) {
        openings.add(circle, edit draft)
      }
    }
  }
}

// The first trade of this size that starts from this offer and fits the draft. A move that needs a
// partner is only followed in circles that are too large for the openings to know about.
fn Listing.first_that_fits(
  edit self,
  first: Int,
  size: Int,
  edit openings: Openings,
  edit draft: Draft,
) -> List<Int>? {
  shapes = partnering(size)
  found = @find(
    first,
    size,
    edit draft,
    Int.max_value(),
    (from, to) => shapes is :in_any_shape or openings.fits_without_partner(from, to),
    (edit current, circle) => current.fits(circle),
  )
  eight = if shapes is :only_in_eights { openings.first_eight(first, edit draft) } else { none }
  [found, eight].filter_map(circle => circle).min()
}

// The trades that a plan is chosen from, in the order of the list.
internal data Pool { circles: List<List<Int>> = [], is_whole: Bool = true }

// Collects the trades. Once it has `room` of them, each offer only gets its share of as many again,
// so that the oldest offers don't crowd out the rest.
internal fn Listing.pool(edit self, room: Int, max_work: Int) -> Pool {
  var pool = Pool {}, draft = copy @blank
  draft.work = 0
  for size in 2..@max_size + 1 {
    for first in 0..draft.offers.size {
      most = max(room, pool.circles.size + room / (draft.offers.size * (size - 1)))
      left_out = @find(
        first,
        size,
        edit draft,
        max_work,
        (_, _) => true,
        (edit _, circle) => {
          if pool.circles.size == most { return true }
          pool.circles.push(circle)
          false
        },
      )

      if left_out is not none { pool.is_whole = false }
      if draft.work > max_work { return Pool { circles: take pool.circles, is_whole: false } }
    }
  }

  pool
}

// Finds the first trade that's wanted, among those of this size that start from this offer, don't
// clash with the draft, and have only moves that are worth trying. It gives up if the draft's work
// passes `max_work`.
fn Listing.find(
  edit self,
  first: Int,
  size: Int,
  edit draft: Draft,
  max_work: Int,
  is_worth_trying: pure fn(Int, Int) -> Bool,
  is_wanted: fn(edit Draft, [Int]) -> Bool,
) -> List<Int>? {
  can_start = @circles.links[first].any(link => link.to > first and is_worth_trying(first, link.to))
  if not can_start { return none }

  // `is_free_to_move` would rule out a served offer too, but that's the quickest test.
  way_back = @circles.way_back_to(
    first,
    size,
    (from, to) => not draft.serves(from)
      and is_worth_trying(from, to)
      and draft.is_free_to_move(from, to),
  )
  draft.work += way_back.work

  var path: List<Link> = [Link { to: first, needs_partner: false }], tried = List.filled(size, 0)
  while path.last() is some(last) and draft.work <= max_work {
    from = last.to
    link = @circles.links[from].get(tried[path.size - 1]) else {
      tried[path.size - 1] = 0
      path.truncate(path.size - 1)
      continue
    }

    tried[path.size - 1] += 1
    draft.work += 1
    if not (way_back.moves[link.to] is some(moves) and path.size + moves <= size) { continue }
    if path.any(step => draft.offers[step.to].volunteer == draft.offers[link.to].volunteer) {
      continue
    }

    if not (is_worth_trying(from, link.to) and draft.can_move(from, link.to)) { continue }

    path.push(link)
    draft.work += per_path_item * path.size
    if path.size == size {
      if @listed_circle(path) is some(circle) and is_wanted(edit draft, circle) { return circle }
    } else if path.size + @circles.missing_partners(path) <= size {
      continue
    }

    path.truncate(path.size - 1)
  }

  none
}

// The circle that a path makes, if its ends can be joined and that's a listed trade.
fn Listing.listed_circle(edit self, path: [Link]) -> List<Int>? {
  if not @circles.can_close(path) { return none }

  circle = path.map(link => link.to)
  if @blank.fits(circle) and not @has_earlier_twin(circle) { circle } else { none }
}

// A circle that makes the same moves in another order is listed before this one. That's so if it
// leaves a shift twice, with the newer offer first, and could make the loop between them later on.
fn Listing.has_earlier_twin(self, circle: [Int]) -> Bool {
  for again in 2..circle.size {
    for once in 1..again {
      if circle[once] < circle[again] or not @share_shift(circle[once], circle[again]) { continue }
      later = circle[again + 1..] + [circle[0]]
      if circle[once..again].any(one => later.any(other => @share_shift(one, other))) {
        return true
      }
    }
  }

  false
}

fn Listing.share_shift(self, one: Int, other: Int) -> Bool {
  @blank.offers[one].shift == @blank.offers[other].shift
}
