import ./samples { roster_of, shift_at, squad_of, trade_of }

fn sample_squad() -> Squad {
  squad_of(["ann medic", "bob medic", "cy medic", "dee driver", "dan driver", "max driver medic"])
}

fn judge(roster: Roster, trade: Str) -> Refusal? { trade_of(trade).refusal(roster, sample_squad()) }

fn three_medics(offers: [Str]) -> Roster {
  roster_of(
    [
      shift_at("mon", 0, "medic", "ann"),
      shift_at("wed", 48, "medic", "bob"),
      shift_at("fri", 96, "medic", "cy"),
    ],
    offers,
  )
}

test "a circle works where no two can swap" {
  roster = three_medics(["ann mon wed", "bob wed fri", "cy fri mon"])
  expect judge(roster, "ann mon bob wed cy fri") is none
  expect judge(roster, "cy fri ann mon bob wed") is none
  expect judge(roster, "ann mon bob wed")
    == :not_accepted(Seat { volunteer: "bob", shift: "wed" }, "mon")
  expect judge(roster, "ann mon cy fri bob wed")
    == :not_accepted(Seat { volunteer: "ann", shift: "mon" }, "fri")
}

test "a seat has to be held and offered" {
  roster = three_medics(["ann mon wed", "cy wed mon"])
  expect judge(roster, "ann mon bob wed") == :not_offered(Seat { volunteer: "bob", shift: "wed" })
  expect judge(roster, "ann mon cy wed") == :not_on_shift(Seat { volunteer: "cy", shift: "wed" })
  expect judge(roster, "ann mon cy sun") == :not_on_shift(Seat { volunteer: "cy", shift: "sun" })
}

test "a shift can't be traded from the moment that it starts, even once it's over" {
  var roster = three_medics(["ann mon wed", "bob wed mon"])
  trade = each("ann mon bob wed", "bob wed ann mon")
  roster.now = Moment.epoch() - 1us
  expect judge(roster, trade) is none

  roster.now = Moment.epoch() + each(0s, 6h, 13h)
  expect judge(roster, trade) == :already_started("mon")
}

test "a shift that has started still counts for rest" {
  var roster = roster_of(
    [
      shift_at("day", 0, "", "ann"),
      shift_at("night", 12, "", "bob"),
      shift_at("fri", 96, "", "ann"),
    ],
    ["ann fri night", "bob night fri"],
  )
  roster.now = Moment.epoch() + 1h
  expect judge(roster, "ann fri bob night") == :would_leave(:short_rest("ann", "day", "night"))
}

test "nobody takes a second place on their own shift" {
  roster = roster_of(
    [shift_at("mon", 0, "", "ann"), shift_at("wed", 48, "", "ann bob")],
    ["ann mon wed", "bob wed mon"],
  )
  expect judge(roster, "ann mon bob wed")
    == :already_on_shift(Seat { volunteer: "ann", shift: "wed" })
}

test "rest counts the shifts that are kept, and not the one given up" {
  roster = roster_of(
    [
      shift_at("day", 0, "", "ann"),
      shift_at("night", 12, "", "bob"),
      shift_at("fri", 96, "", "ann"),
    ],
    ["ann day night", "ann fri night", "bob night day fri"],
  )
  expect judge(roster, "ann day bob night") is none
  expect judge(roster, "ann fri bob night") == :would_leave(:short_rest("ann", "day", "night"))
}

test "a short rest that's kept doesn't stop a trade, but a longer one can't replace it" {
  roster = roster_of(
    [
      shift_at("day", 0, "", "ann"),
      shift_at("night", 12, "", "ann"),
      shift_at("late", 22, "", "bob"),
      shift_at("wed", 48, "", "ann"),
      shift_at("fri", 96, "", "cy"),
    ],
    ["ann wed fri", "cy fri wed", "ann night late", "bob late night"],
  )
  expect judge(roster, "ann wed cy fri") is none
  expect judge(roster, "ann night bob late") == :would_leave(:short_rest("ann", "day", "late"))
}

test "a shift that a trade touches needs its mix, even if it lacked it before" {
  roster = roster_of(
    [shift_at("mon", 0, "driver medic", "ann"), shift_at("wed", 48, "medic", "bob")],
    ["ann mon wed", "bob wed mon"],
  )
  expect judge(roster, "ann mon bob wed") == :would_leave(:lacks_mix("mon"))
}

test "a driver who is also a medic can't cover for both" {
  roster = roster_of(
    [shift_at("mon", 0, "driver medic", "max ann"), shift_at("wed", 48, "", "trainee dee")],
    ["ann mon wed", "trainee wed mon", "dee wed mon"],
  )
  expect judge(roster, "ann mon trainee wed") == :would_leave(:lacks_mix("mon"))
  expect judge(roster, "ann mon dee wed") is none  // Max gives up the wheel and becomes the medic.
}

test "two changes to one crew are judged together" {
  roster = roster_of(
    [
      shift_at("mon", 0, "driver medic", "dee ann"),
      shift_at("wed", 48, "", "bob"),
      shift_at("fri", 96, "", "dan"),
    ],
    ["dee mon wed fri", "dan fri mon", "ann mon wed fri", "bob wed mon"],
  )

  // A driver takes the medic's seat, and a medic takes the driver's.
  expect judge(roster, "dee mon dan fri ann mon bob wed") is none

  // Neither of these swaps works without the other.
  expect judge(roster, "dee mon bob wed") == :would_leave(:lacks_mix("mon"))
  expect judge(roster, "ann mon dan fri") == :would_leave(:lacks_mix("mon"))
  expect judge(roster, "dee mon bob wed ann mon dan fri") is none
}

test "a circle has two or more people, each once" {
  seat = Seat { volunteer: "ann", shift: "mon" }
  expect not is_circle([seat])
  expect not is_circle([seat, Seat { ..seat, shift: "wed" }])
}

test "applying moves everyone, and uses up just their offers" {
  var roster = three_medics([
    "ann mon wed", "max sat mon", "bob wed fri", "cy fri mon", "dee sat mon", "dan sat mon",
  ])
  trade_of("ann mon bob wed cy fri").apply(edit roster, sample_squad())
  expect roster.shifts.map((_, shift) => shift.crew.join(" ")) == ["cy", "ann", "bob"]
  expect roster.offers.map((seat, _) => seat.volunteer) == ["max", "dee", "dan"]
}

test "applying also removes each person's offer of the shift that they take, and no other" {
  var roster = three_medics([
    "cy mon wed", "ann fri mon", "ann mon wed", "ann wed fri", "bob wed fri", "cy wed mon",
    "cy fri mon", "bob fri", "bob mon wed", "max wed mon",
  ])
  trade_of("ann mon bob wed cy fri").apply(edit roster, sample_squad())
  expect roster.offers.map((seat, _) => "{seat.volunteer} {seat.shift}")
    == ["ann fri", "cy wed", "bob mon", "max wed"]
}

test "an earlier trade can spoil a later one, which then changes nothing" {
  var roster = roster_of(
    [
      shift_at("mon", 0, "", "ann"),
      shift_at("wed", 48, "", "ann"),
      shift_at("day", 96, "", "bob"),
      shift_at("night", 108, "", "cy"),
    ],
    ["ann mon day", "bob day mon", "ann wed night", "cy night wed"],
  )
  expect judge(roster, "cy night ann wed") is none
  trade_of("ann mon bob day").apply(edit roster, sample_squad())

  before = roster
  expect trade_of("cy night ann wed").apply(edit roster, sample_squad()) fails :would_leave(
    :short_rest("ann", "day", "night")
  )
  expect roster == before
}
