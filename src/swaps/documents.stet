// Reads and writes the coordinator's two JSON documents, which README.md describes.
//
// The shifts and the offers share a document, so that saving one file makes a whole trade or plan.
import json { Json }
import time
import unicode
import ./plan { Plan, one_trade_is_that_trade }
import ./roster { Crew, Hours, Roster, Seat, Shift }
import ./squad { Squad }
import ./trade { Refusal, Trade }

part meaning, proofs/documents

// Names are printed, and typed back in to choose a trade.
type Name = Text where is_name(it), "can't be blank or have control characters"

fn is_name(text: Str) -> Bool {
  not text.is_blank() and not text.char_list().any(char => char.is_unsafe_to_print())
}

data SquadDocument {
  min_rest: Text,
  volunteers: Map<Name, List<Name>>,
  mixes: Map<Name, List<Name>>,
}

data RosterDocument { shifts: List<ShiftEntry>, offers: List<OfferEntry> = [] }

// The times stay as text, so that they're saved with the offsets that they were written with.
data ShiftEntry { id: Name, start: Text, end: Text, mix: Text, crew: List<Text> }
data OfferEntry { volunteer: Text, shift: Text, accepts: List<Text> }

SquadDocument is Json
RosterDocument is Json { is_saved = true }

// What a squad document holds. A shift names one of the `mixes` to say what it needs.
pub data Rules { squad: Squad, mixes: Map<Text, List<Text>> }

pub data Invalid { reason: Text }

fn invalid(reason: Str) -> Invalid { Invalid { reason } }

pub fn read_rules(source: Str) -> Rules fails Invalid {
  claim if succeeds { decode<SquadDocument>(source).describes(result) }

  document = decode<SquadDocument>(source)
  min_rest = time.parse_duration(document.min_rest)
    else fail invalid("min_rest must be a length of time, such as 11h or 10h30m")
  if min_rest < 0s { fail invalid("min_rest can't be negative") }

  var qualifications = Map<Text, Set<Text>>(), name_keys = Set<Text>()
  for name, held in document.volunteers {
    invariant every done, listed in document.volunteers {
      _rest.has(done) or (qualifications.get(done) is some(read) and has_just(read, listed))
    }

    // One person under two spellings could lose their rest, or fill two positions.
    if not name_keys.add(unicode.name_key(name)) {
      fail invalid("volunteer {name} is listed twice")
    }

    qualifications[name] = Set.of(as_texts(held))
  }

  var mixes = Map<Text, List<Text>>()
  for name, needs in document.mixes {
    invariant every done, listed in document.mixes {
      _rest.has(done) or (mixes.get(done) is some(read) and read == listed)
    }

    mixes[name] = as_texts(needs)
  }

  rules = Rules { squad: Squad { qualifications, min_rest }, mixes }
  prove every name, _ in rules.squad.qualifications {
    is_name(name) and document.volunteers.has(name)
  }

  prove every name, _ in rules.mixes { is_name(name) and document.mixes.has(name) }
  prove document.describes(rules)
  rules
}

// `now` isn't part of the document, and only becomes the roster's.
pub fn read_roster(source: Str, rules: Rules, now: Moment? = none) -> Roster fails Invalid {
  claim succeeds == (decode<RosterDocument>(source) returns document and document.is_valid(rules))
  claim if succeeds {
    decode<RosterDocument>(source).describes(result, rules) and result.now == now
  }

  decode<RosterDocument>(source).roster(rules, now)
}

// Returns the roster document as it is after the trade.
pub fn apply_trade(source: Str, rules: Rules, trade: Trade, now: Moment? = none) -> Text
    fails Invalid | Refusal {
  claim succeeds
    == (read_roster(source, rules, now) returns before and trade.is_allowed(before, rules.squad))
  claim if fails Refusal(refusal) {
    trade.deserves(read_roster(source, rules, now), rules.squad, refusal)
  }

  // The text can be read again, and what's read is the traded roster.
  claim if succeeds { (read_roster(result, rules) never fails _) }
  claim if succeeds and read_roster(result, rules) returns after {
    trade.leads_to(read_roster(source, rules, now), after)
      and trade.keeps_other_offers(read_roster(source, rules, now), after)
      and after.keeps_started_crews(read_roster(source, rules, now))
  }

  // Nothing else changes, not even the order of a list or the way that a time was written.
  claim if succeeds and decode<RosterDocument>(result) returns saved {
    decode<RosterDocument>(source).becomes(saved, Plan { trades: [trade] })
  }

  plan = Plan { trades: [trade] }
  prove every before: Roster {
    every after: Roster { plan.acts_as(trade, before, after, rules.squad) }
  } by {
    one_trade_is_that_trade(plan, trade, before, after, rules.squad)
  }

  apply_plan(source, rules, plan, now)
}

// Returns the roster document as it is after the plan.
pub fn apply_plan(source: Str, rules: Rules, plan: Plan, now: Moment? = none) -> Text
    fails Invalid | Refusal {
  claim succeeds
    == (read_roster(source, rules, now) returns before and plan.is_allowed(before, rules.squad))
  claim if fails Refusal(refusal) {
    plan.deserves(read_roster(source, rules, now), rules.squad, refusal)
  }

  // The text can be read again, and what's read is the traded roster.
  claim if succeeds { (read_roster(result, rules) never fails _) }
  claim if succeeds and read_roster(result, rules) returns after {
    plan.leads_to(read_roster(source, rules, now), after)
      and plan.keeps_other_offers(read_roster(source, rules, now), after)
      and after.keeps_started_crews(read_roster(source, rules, now))
  }

  // Nothing else changes, not even the order of a list or the way that a time was written.
  claim if succeeds and decode<RosterDocument>(result) returns saved {
    decode<RosterDocument>(source).becomes(saved, plan)
  }

  var roster = read_roster(source, rules, now)
  spec before = roster
  plan.apply(edit roster, rules.squad)

  var document = decode<RosterDocument>(source)
  spec was = document
  for edit entry in document.shifts { entry.crew = roster.shifts[entry.id].crew }
  document.offers.retain(entry => roster.offers.has(entry.seat()))
  prove every entry in was.offers { before.offers.has(entry.seat()) }
  proof filter_same(
    was.offers,
    entry => roster.offers.has(entry.seat()),
    entry => not plan.ends_offer(entry.seat()),
  )
  prove was.becomes(document, plan)
  proof stays_valid(was, document, plan, before, roster, rules)
  prove every after: Roster {
    if document.describes(after, rules) {
      plan.leads_to(before, after) and plan.keeps_other_offers(before, after)
    }
  } by {
    describes_the_traded_roster(was, document, plan, before, after, rules)
  }

  document.text()
}

fn RosterDocument.text(self) -> Text {
  claim json.means_strictly(json.unmarked(result), self) and is_utf8(json.unmarked(result))

  text = json.pretty(json.encode(self)) + "\n"

  // The strict reader would refuse this, and json's own claims don't rule it out.
  if json.has_lone_surrogate(text) { panic("json wrote half of a surrogate pair") }
  text
}

fn RosterDocument.roster(self, rules: Rules, now: Moment?) -> Roster fails Invalid {
  claim succeeds == @is_valid(rules)
  claim if succeeds { @describes(result, rules) and result.now == now }

  var shifts = Map<Text, Shift>(), offers = Map<Seat, Set<Text>>()
  for at, entry in @shifts {
    invariant lists_shifts(@shifts[..at], shifts, rules)
    invariant every done in @shifts[..at] { done.is_valid(rules) }

    if shifts.has(entry.id) { fail invalid("shift {entry.id} is listed twice") }
    shifts[entry.id] = entry.shift(rules) catch e { fail invalid("shift {entry.id}: {e.reason}") }
  }

  prove every id: Text { shifts.has(id) == @has_shift(id) }
  for at, entry in @offers {
    invariant lists_offers(@offers[..at], offers.entry_list())
    invariant every done in @offers[..at] {
      rules.squad.qualifications.has(done.volunteer)
        and shifts.has(done.shift)
        and every id in done.accepts { shifts.has(id) }
    }

    offer = "{entry.volunteer}'s offer of {entry.shift}"
    if offers.has(entry.seat()) { fail invalid("{offer} is listed twice") }
    if not rules.squad.qualifications.has(entry.volunteer) {
      fail invalid("{offer}: {entry.volunteer} isn't in the squad")
    }

    named: List<Text> = [entry.shift]
    for id in named + entry.accepts {
      if not shifts.has(id) { fail invalid("{offer}: there's no shift {id}") }
    }

    offers[entry.seat()] = Set.of(entry.accepts)
  }

  Roster { shifts, offers, now }
}

fn ShiftEntry.shift(self, rules: Rules) -> Shift fails Invalid {
  claim succeeds == @is_valid(rules)
  claim if succeeds { @describes(result, rules) }

  start = read_time(@start)
  end = read_time(@end)
  if end <= start { fail invalid("it must end after it starts") }

  needs = rules.mixes.get(@mix) else fail invalid("there's no mix {@mix}")
  for name in @crew {
    if not rules.squad.qualifications.has(name) { fail invalid("{name} isn't in the squad") }
  }

  crew = Crew.of(@crew) else fail invalid("someone is in its crew twice")
  Shift { hours: Hours { start, end }, needs, crew }
}

fn OfferEntry.seat(self) -> Seat { Seat { volunteer: @volunteer, shift: @shift } }

// The offset is required, since a rest that spans a change of the clocks is off by an hour without
// it.
fn read_time(text: Str) -> Moment fails Invalid {
  time.parse(text) else fail invalid("{text} isn't a time such as 2027-02-01T07:00:00-05:00")
}

fn as_texts(names: [Name]) -> List<Text> {
  claim result == names

  names.map(name => "{name}")
}

// This is strict, so that a misspelled field is neither ignored nor lost by the next save.
fn decode<T: Json + Owned>(source: Str) -> T fails Invalid {
  json.decode_strict<T>(source) catch e { fail invalid("{e}") }
}
