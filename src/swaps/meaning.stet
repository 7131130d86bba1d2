// Says which documents are valid, and what they mean, for the claims in documents.stet.
part of documents

// The rules have the document's rest, volunteers and mixes, and no others.
spec fn SquadDocument.describes(self, rules: Rules) -> Bool {
  time.parse_duration(@min_rest) == rules.squad.min_rest
    and (every name, _ in rules.squad.qualifications { is_name(name) and @volunteers.has(name) })
    and (every name, held in @volunteers {
      rules.squad.qualifications.get(name) is some(read) and has_just(read, held)
    })
    and (every name, _ in rules.mixes { is_name(name) and @mixes.has(name) })
    and every name, needs in @mixes { rules.mixes.get(name) is some(read) and read == needs }
}

spec fn has_just(set: Set<Text>, items: [Text]) -> Bool {
  every item: Text { set.has(item) == items.has(item) }
}

// No shift or offer is listed twice, and everything that they name exists.
spec fn RosterDocument.is_valid(self, rules: Rules) -> Bool {
  @shifts.all_distinct(entry => entry.id)
    and @offers.all_distinct(entry => entry.seat())
    and (every entry in @shifts { entry.is_valid(rules) })
    and every entry in @offers {
      rules.squad.qualifications.has(entry.volunteer)
        and @has_shift(entry.shift)
        and every id in entry.accepts { @has_shift(id) }
    }
}

spec fn RosterDocument.has_shift(self, id: Text) -> Bool {
  any entry in @shifts { entry.id == id }
}

spec fn ShiftEntry.is_valid(self, rules: Rules) -> Bool {
  time.parse(@start) is some(start)
    and time.parse(@end) is some(end)
    and start < end
    and rules.mixes.has(@mix)
    and @crew.all_distinct(name => name)
    and every name in @crew { rules.squad.qualifications.has(name) }
}

// The roster has the document's shifts and offers, in the same order, and no others.
spec fn RosterDocument.describes(self, roster: Roster, rules: Rules) -> Bool {
  lists_shifts(@shifts, roster.shifts, rules) and lists_offers(@offers, roster.offers.entry_list())
}

spec fn lists_shifts(entries: [ShiftEntry], shifts: Map<Text, Shift>, rules: Rules) -> Bool {
  shifts.size == entries.size and every at, entry in entries {
    shifts.entry_list()[at].key == entry.id
      and entry.describes(shifts.entry_list()[at].value, rules)
  }
}

spec fn lists_offers(entries: [OfferEntry], offers: [MapEntry<Seat, Set<Text>>]) -> Bool {
  offers.size == entries.size and every at, entry in entries {
    offers[at].key == entry.seat()
      and every id: Text { offers[at].value.has(id) == entry.accepts.has(id) }
  }
}

spec fn ShiftEntry.describes(self, shift: Shift, rules: Rules) -> Bool {
  time.parse(@start) == shift.hours.start
    and time.parse(@end) == shift.hours.end
    and rules.mixes.get(@mix) == shift.needs
    and @crew == shift.crew
}

// `after` is this document with everyone in the plan moved, and without the offers that it ends.
spec fn RosterDocument.becomes(self, after: RosterDocument, plan: Plan) -> Bool {
  after.offers == @offers.filter(entry => not plan.ends_offer(entry.seat()))
    and after.shifts.size == @shifts.size
    and every at, was in @shifts {
      after.shifts[at] == ShiftEntry { ..was, crew: after.shifts[at].crew }
        and after.shifts[at].crew == was.crew.map(member => plan.successor(member, was.id))
    }
}
