// A trade keeps a roster document valid, and in step with the roster that it describes.
part of documents

proof fn stays_valid(
  was: RosterDocument,
  now: RosterDocument,
  trade: Trade,
  before: Roster,
  after: Roster,
  rules: Rules,
) {
  require was.is_valid(rules), was.describes(before, rules), was.becomes(now, trade)
  require trade.is_agreed(before), trade.leads_to(before, after)
  claim now.is_valid(rules)

  prove every id: Text { now.has_shift(id) == was.has_shift(id) }
  prove every seat in trade.seats { rules.squad.qualifications.has(seat.volunteer) }
  prove every entry in now.shifts {
    after.shifts.get(entry.id) is some(shift) and shift.crew == entry.crew
  }

  prove every entry in now.shifts { entry.is_valid(rules) }
}

proof fn describes_the_traded_roster(
  was: RosterDocument,
  now: RosterDocument,
  trade: Trade,
  before: Roster,
  after: Roster,
  rules: Rules,
) {
  require was.describes(before, rules), was.becomes(now, trade), now.describes(after, rules)
  claim trade.leads_to(before, after)
  claim trade.keeps_other_offers(before, after)

  filters_stay_in_step(was.offers, before.offers.entry_list(), trade)
}

proof fn filters_stay_in_step(
  entries: [OfferEntry],
  offers: [MapEntry<Seat, Set<Text>>],
  trade: Trade,
) {
  require lists_offers(entries, offers)
  claim lists_offers(
    entries.filter(entry => not trade.ends_offer(entry.seat())),
    offers.filter(offer => not trade.ends_offer(offer.key)),
  )

  if entries.size > 0 {
    filters_stay_in_step(entries[..entries.size - 1], offers[..offers.size - 1], trade)
  }
}
