// Compares the library with a slow model, which tries every circle and every lineup. The model is
// written from the spec's words, on plain numbers, and calls nothing of the library's.
import random
import time
import ./plan { Plan }
import ./roster { Fault, Hours, Roster, Seat, Shift }
import ./search
import ./squad { Squad }
import ./trade { Refusal, Trade, is_circle }

type Duty { start: Int, end: Int, needs: List<Int>, crew: List<Int> }
pub data Offer { person: Int, gives: Int, accepts: List<Int> }

pub type World {
  rest: Int,
  skills: List<List<Int>>,
  duties: List<Duty>,
  offers: List<Offer>,
  now: Int? = none,
}

const people = 7
const duty_count = 5
const skill_count = 2

fn some_of(edit rng: random.Rng, count: Int, percent: Int) -> List<Int> {
  var chosen = List<Int>()
  for item in 0..count {
    if rng.below(100) < percent { chosen.push(item) }
  }

  chosen
}

// These rosters are crowded, often break the rules already, and have some stale offers.
pub fn World.new(seed: u64) -> World {
  var rng = random.new(seed), duties = List<Duty>(), offers = List<Offer>()
  skills = List.filled_by(people, _ => some_of(edit rng, skill_count, 65))
  for gives in 0..duty_count {
    start = rng.below(40)
    needs = List.filled_by(rng.below(3), _ => rng.below(skill_count))
    crew = some_of(edit rng, people, 33)
    for person in 0..people {
      if rng.below(100) < if crew.has(person) { 80 } else { 3 } {
        offers.push(Offer { person, gives, accepts: some_of(edit rng, duty_count, 70) })
      }
    }

    duties.push(Duty { start, end: start + 1 + rng.below(4), needs, crew })
  }

  rng.shuffle(edit offers)
  World { rest: rng.below(3), skills, duties, offers }
}

// The same roster, at the very hour that one of its shifts starts or an hour to either side. It's
// one of the first three, so that some trades are often left.
pub fn World.under_way(seed: u64) -> World {
  var world = World(seed), rng = random.new(~seed)
  world.now = world.duties.map(duty => duty.start).sorted()[rng.below(3)] + rng.below(3) - 1
  world
}

fn World.is_to_come(self, id: Int) -> Bool {
  now = @now else return true
  @duties[id].start > now
}

fn World.can_fill(self, needs: [Int], crew: [Int]) -> Bool {
  need = needs.first() else return true
  crew.any(
    person => @skills[person].has(need)
      and @can_fill(needs[1..], crew.filter(other => other != person))
  )
}

// No hour belongs to two of the person's shifts, counting the rest after each.
fn World.is_rested(self, person: Int) -> Bool {
  var busy = Set<Int>()
  for duty in @duties {
    if not duty.crew.has(person) { continue }
    for hour in duty.start..duty.end + @rest {
      if not busy.add(hour) { return false }
    }
  }

  true
}

// Each shift that can't be filled, and each pair of shifts that has one person in the same hour.
pub fn World.faults(self) -> List<Fault> {
  var faults = List<Fault>()
  for id, duty in @duties {
    if not @can_fill(duty.needs, duty.crew) { faults.push(:lacks_mix("{id}")) }
    for other_id, other in @duties[..id] {
      pair = World { ..self, duties: [other, duty] }
      for person in 0..people {
        if not pair.is_rested(person) { faults.push(:short_rest("{person}", "{other_id}", "{id}")) }
      }
    }
  }

  faults
}

pub fn World.stale_offers(self) -> List<Offer> {
  @offers.filter(offer => not @duties[offer.gives].crew.has(offer.person))
}

pub fn World.live_offers(self) -> List<Offer> {
  @offers.filter(offer => @duties[offer.gives].crew.has(offer.person) and @is_to_come(offer.gives))
}

// The world that the circle leaves, or none if it isn't allowed.
pub fn World.after(self, circle: [Offer]) -> World? {
  var next = copy self
  for at, offer in circle {
    taken = circle[(at + 1) % circle.size]
    if not @is_to_come(offer.gives) or not @is_to_come(taken.gives) { return none }
    if not offer.accepts.has(taken.gives) or @duties[taken.gives].crew.has(offer.person) {
      return none
    }

    next.duties[taken.gives].crew[try @duties[taken.gives].crew.find(taken.person)] = offer.person
    _ = next.offers.remove(try next.offers.find(offer))
    next.offers.retain(other => other.person != offer.person or other.gives != taken.gives)
  }

  for at, offer in circle {
    duty = next.duties[offer.gives]
    if not next.can_fill(duty.needs, duty.crew) { return none }

    takes = circle[(at + 1) % circle.size].gives
    for id, other in next.duties {
      if id == takes or not other.crew.has(offer.person) { continue }
      pair = World { ..next, duties: [other, next.duties[takes]] }
      if not pair.is_rested(offer.person) { return none }
    }
  }

  next
}

// Each offer in the circles, and the one whose seat it takes.
fn moves_of(circles: [List<Offer>]) -> List<(Offer, Offer)> {
  circles.flat_map(
    circle => List.filled_by(circle.size, at => (circle[at], circle[(at + 1) % circle.size]))
  )
}

// The world once everyone in the plan has moved, whether or not that's allowed.
fn World.moved_by(self, circles: [List<Offer>]) -> World {
  var next = copy self
  for (offer, taken) in moves_of(circles) {
    if @duties[taken.gives].crew.find(taken.person) is some(place) {
      next.duties[taken.gives].crew[place] = offer.person
    }

    next.offers.retain(
      other => other.person != offer.person or not [offer.gives, taken.gives].has(other.gives)
    )
  }

  next
}

// Every true reason to refuse a plan of circles that were once listed.
pub fn World.objections(self, circles: [List<Offer>]) -> List<Refusal> {
  var reasons = List<Refusal>(), given = Set<Seat>(), gained = Set<Seat>()
  for (offer, taken) in moves_of(circles) {
    seat = offer.seat()
    place = Seat { ..seat, shift: "{taken.gives}" }
    if not @duties[offer.gives].crew.has(offer.person) { reasons.push(:not_on_shift(seat)) }
    for id in [offer.gives, taken.gives] {
      if not @is_to_come(id) { reasons.push(:already_started("{id}")) }
    }

    if not @offers.has(offer) { reasons.push(:not_offered(seat)) }
    if not offer.accepts.has(taken.gives) { reasons.push(:not_accepted(seat, place.shift)) }
    if @duties[taken.gives].crew.has(offer.person) { reasons.push(:already_on_shift(place)) }
    if not given.add(seat) { reasons.push(:gives_up_twice(seat)) }
    if not gained.add(place) { reasons.push(:takes_twice(place)) }
  }

  had = @faults()
  for fault in @moved_by(circles).faults() {
    match fault {
      :lacks_mix(id) => if given.any(seat => seat.shift == id) { reasons.push(:would_leave(fault)) }
      :short_rest(person, first, second) => if not had.has(fault) {
        reasons.push(:would_leave(fault))
        reasons.push(:would_leave(:short_rest(person, second, first)))
      }
    }
  }

  reasons
}

// The world that the plan leaves, or none if it isn't allowed.
pub fn World.after_plan(self, circles: [List<Offer>]) -> World? {
  if @objections(circles).is_empty() { @moved_by(circles) } else { none }
}

// Every allowed circle in rank order, without those that do the same as an earlier one.
pub fn World.circles(self, max_people: Int) -> List<List<Offer>> {
  var paths: List<List<Offer>> = @offers.map(offer => [offer])
  var circles = List<List<Offer>>(), seen = Set<List<(Int, Int, Int)>>()
  for size in 2..=max_people {
    var longer = List<List<Offer>>()
    for path in paths {
      for offer in @offers {
        is_new = path.all(other => other.person != offer.person)
        if is_new and path[size - 2].accepts.has(offer.gives) { longer.push(path + [offer]) }
      }
    }

    paths = longer
    for path in paths {
      moves =
        List.filled_by(size, at => (path[at].person, path[at].gives, path[(at + 1) % size].gives))
      if seen.add(moves.sorted()) and @after(path) is not none { circles.push(path) }
    }
  }

  circles
}

// Goes down the list, and keeps each trade that still fits.
pub fn World.first_come_plan(self, max_people: Int) -> List<List<Offer>> {
  var kept = List<List<Offer>>()
  for circle in @circles(max_people) {
    if @after_plan(kept + [circle]) is not none { kept.push(circle) }
  }

  kept
}

// Tries every set of listed trades in which no offer is used twice.
pub fn World.best_plan(self, max_people: Int) -> List<List<Offer>> {
  listed = @circles(max_people)
  var plans: List<List<List<Offer>>> = [[]]
  for circle in listed {
    plans += plans
      .filter(plan => not plan.any(other => other.any(offer => circle.has(offer))))
      .map(plan => plan + [circle])
  }

  plans.sort_by(
    plan => (
      -plan.sum(circle => circle.size),
      @offers.map(offer => not plan.any(circle => circle.has(offer))),
      listed.map(circle => not plan.has(circle)),
    )
  )
  plans.first_where(plan => @after_plan(plan) is not none) else panic("an empty plan is allowed")
}

fn labels(numbers: [Int]) -> List<Text> { numbers.map(number => "{number}") }
fn Offer.seat(self) -> Seat { Seat { volunteer: "{@person}", shift: "{@gives}" } }
pub fn as_trade(circle: [Offer]) -> Trade { Trade { seats: circle.map(offer => offer.seat()) } }

pub fn as_plan(circles: [List<Offer>]) -> Plan { Plan { trades: circles.map(as_trade) } }

pub fn World.as_squad(self) -> Squad {
  pairs = List.filled_by(people, person => ("{person}", Set.of(labels(@skills[person]))))
  Squad { qualifications: Map.of_pairs(pairs), min_rest: 1h * @rest }
}

pub fn World.as_roster(self) -> Roster {
  var shifts = Map<Text, Shift>()
  for id, duty in @duties {
    hours = Hours { start: Moment.epoch() + 1h * duty.start, end: Moment.epoch() + 1h * duty.end }
    shifts["{id}"] = Shift { hours, needs: labels(duty.needs), crew: labels(duty.crew) }
  }

  offers = Map.of(@offers, offer => (offer.seat(), Set.of(labels(offer.accepts))))
  Roster { shifts, offers, now: @now.map(hour => Moment.epoch() + 1h * hour) }
}

fn json_list(numbers: [Int]) -> Text { "[{numbers.map(number => "\"{number}\"").join(",")}]" }

fn json_lists(lists: [List<Int>]) -> Text {
  members = List.filled_by(lists.size, name => "\"{name}\":{json_list(lists[name])}")
  "\{{members.join(",")}}"
}

// Each hour is written in one of four time zones.
fn json_time(hour: Int) -> Text { "\"{time_text(hour, hour % 4)}\"" }

fn time_text(hour: Int, zone_number: Int) -> Text {
  (offset, zone) =
    [(0h, "Z"), (-5h, "-05:00"), (5h + 30m, "+05:30"), (0h, ".000+00:00")][zone_number]
  "{time.format(Moment.epoch() + 1h * hour + offset)[..19]}{zone}"
}

// Its zone isn't the one that the roster would write that hour in.
pub fn World.now_option(self) -> Text {
  @now.map(hour => "--now {time_text(hour, (hour + 1) % 4)}") else ""
}

// Each shift has a mix of its own, with the same name.
pub fn World.squad_json(self) -> Text {
  mixes = json_lists(@duties.map(duty => duty.needs))
  "\{\"min_rest\":\"{@rest}h\",\"volunteers\":{json_lists(@skills)},\"mixes\":{mixes}}"
}

pub fn World.roster_json(self) -> Text {
  var shifts = List<Text>()
  for id, duty in @duties {
    hours = "\"start\":{json_time(duty.start)},\"end\":{json_time(duty.end)}"
    shifts.push("\{\"id\":\"{id}\",{hours},\"mix\":\"{id}\",\"crew\":{json_list(duty.crew)}}")
  }

  offers = @offers.map(offer => {
    seat = "\"volunteer\":\"{offer.person}\",\"shift\":\"{offer.gives}\""
    "\{{seat},\"accepts\":{json_list(offer.accepts)}}"
  })

  "\{\"shifts\":[{shifts.join(",")}],\"offers\":[{offers.join(",")}]}"
}

// Lists the trades and then tries them all in turn, so that many have been spoiled by then.
// Returns the circles that were listed.
fn compare_with_model(drawn: World, max_people: Int) -> List<List<Offer>> {
  var world = copy drawn
  var roster = world.as_roster()
  squad = world.as_squad()
  circles = world.circles(max_people)
  expect search.find_trades(roster, squad, max_people) == circles.map(circle => as_trade(circle))

  for circle in reverse circles {
    if world.after(circle) is some(next) {
      as_trade(circle).apply(edit roster, squad)
      had = world.faults()
      expect next.faults().all(fault => had.has(fault))
      world = next
    } else {
      expect as_trade(circle).apply(edit roster, squad) fails _
    }

    expected = world.as_roster()
    expect roster == expected and roster.offers.keys() == expected.offers.keys()
  }

  circles
}

type SmallCircle = Int where 2 <= it <= 4

test "searching and applying agree with the model" (seed: u64, max_people: SmallCircle) {
  _ = compare_with_model(each(World(seed), World.under_way(seed)), max_people)
}

test "they agree on long circles, and on those that pass through a shift twice" {
  var circles = List<List<Offer>>()
  for seed in 0..150 { circles += compare_with_model(World(u64(seed)), 6) }

  expect circles.count(circle => circle.size == 6) >= 10
  expect circles.count(circle => Set.of(circle.map(offer => offer.gives)).size < circle.size) >= 100
}

// `list` always has a limit, unless it's given --all.
test "a search with a limit gives the model's best trades" (seed: u64, max_people: SmallCircle) {
  world = each(World(seed), World.under_way(seed))
  roster = world.as_roster()
  ranked = world.circles(max_people).map(circle => as_trade(circle))
  for limit in 1..=ranked.size + 1 {
    expect search.find_trades(roster, world.as_squad(), max_people, limit)
      == ranked.first_items(limit)
  }
}

test "the faults are the model's, each once" (seed: u64) {
  world = World(seed)
  faults = world.as_roster().faults(world.as_squad())
  expect faults.sorted_by(fault => "{fault}") == world.faults().sorted_by(fault => "{fault}")
}

// The circles that everyone in them has agreed to, whatever they do to rest and mix.
fn World.agreed_circles(self) -> List<List<Offer>> {
  var lax = copy self
  for id, edit duty in lax.duties {
    (duty.start, duty.end, duty.needs) = (50 * id, 50 * id + 1, [])
  }

  lax.circles(3)
}

// Returns whether the plan was accepted.
fn compare_plan_with_model(world: World, circles: [List<Offer>]) -> Bool {
  var roster = world.as_roster()
  as_plan(circles).apply(edit roster, world.as_squad()) catch reason {
    expect world.objections(circles).has(reason) and roster == world.as_roster()
    return false
  }

  expected = world.after_plan(circles)?.as_roster() else panic("the model refuses this plan")
  expect roster == expected and roster.offers.keys() == expected.offers.keys()
  true
}

test "applying a plan agrees with the model, in any order, and after it's been spoiled" {
  var rng = random.new(1), needed_each_other = 0
  for seed in 0..400 {
    world = World(u64(seed))
    agreed = world.agreed_circles()
    for _ in agreed {
      circles = rng.sample(agreed, 1 + rng.below(3))
      is_accepted = compare_plan_with_model(world, circles)
      expect compare_plan_with_model(world, circles.reversed()) == is_accepted
      if world.after_plan(rng.sample(agreed, 1)) is some(later) {
        _ = compare_plan_with_model(later, circles)
      }

      if is_accepted and circles.any(circle => world.after(circle) is none) {
        needed_each_other += 1
      }
    }
  }

  expect needed_each_other >= 3
}

test "they agree on trades that were listed before some of the shifts started" {
  var rng = random.new(1), verdicts = List<Bool>()
  for seed in 0..150 {
    world = World.under_way(u64(seed))
    _ = compare_with_model(world, 6)
    earlier = World(u64(seed)).circles(4)
    for circle in earlier {
      is_accepted = as_trade(circle).refusal(world.as_roster(), world.as_squad()) is none
      expect compare_plan_with_model(world, [circle]) == is_accepted
      _ = compare_plan_with_model(world, [circle] + rng.sample(earlier, 1))
      verdicts.push(is_accepted)
    }
  }

  expect [true, false].all(verdict => verdicts.count(other => other == verdict) >= 50)
}

test "a plan of one trade is judged as that trade is, for the same reason" (seed: u64) {
  world = each(World(seed), World.under_way(seed))
  (roster, squad) = (world.as_roster(), world.as_squad())
  var rng = random.new(seed)
  for size in [2, 2, 2, 3, 3, 4] {
    seats = rng.sample(world.offers, size).map(offer => offer.seat())
    if is_circle(seats) {
      trade = Trade { seats }
      expect Plan { trades: [trade] }.refusal(roster, squad) == trade.refusal(roster, squad)
    }
  }
}
