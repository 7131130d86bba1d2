// A plan keeps a roster document valid, and in step with the roster that it describes.
part of documents

proof fn stays_valid(
  was: RosterDocument,
  now: RosterDocument,
  plan: Plan,
  before: Roster,
  after: Roster,
  rules: Rules,
) {
  require was.is_valid(rules), was.describes(before, rules), was.becomes(now, plan)
  require plan.is_agreed(before), plan.leads_to(before, after)
  claim now.is_valid(rules)

  prove every id: Text { now.has_shift(id) == was.has_shift(id) }
  prove every trade in plan.trades {
    every seat in trade.seats { rules.squad.qualifications.has(seat.volunteer) }
  }

  prove every entry in now.shifts {
    after.shifts.get(entry.id) is some(shift) and shift.crew == entry.crew
  }

  prove every entry in now.shifts { entry.is_valid(rules) }
}

proof fn describes_the_traded_roster(
  was: RosterDocument,
  now: RosterDocument,
  plan: Plan,
  before: Roster,
  after: Roster,
  rules: Rules,
) {
  require was.describes(before, rules), was.becomes(now, plan), now.describes(after, rules)
  claim plan.leads_to(before, after)
  claim plan.keeps_other_offers(before, after)

  filters_stay_in_step(was.offers, before.offers.entry_list(), plan)
}

proof fn filters_stay_in_step(
  entries: [OfferEntry],
  offers: [MapEntry<Seat, Set<Text>>],
  plan: Plan,
) {
  require lists_offers(entries, offers)
  claim lists_offers(
    entries.filter(entry => not plan.ends_offer(entry.seat())),
    offers.filter(offer => not plan.ends_offer(offer.key)),
  )

  if entries.size > 0 {
    filters_stay_in_step(entries[..entries.size - 1], offers[..offers.size - 1], plan)
  }
}
