import ./samples { roster_of, shift_at, squad_of, trade_of }

fn five_days(offers: [Str]) -> Roster {
  roster_of(
    [
      shift_at("mon", 0, "", "ann"),
      shift_at("tue", 24, "", "bob"),
      shift_at("wed", 48, "", "cy"),
      shift_at("thu", 72, "", "dee"),
      shift_at("fri", 96, "", "eve"),
    ],
    offers,
  )
}

test "fewer people come first, and then older offers" {
  roster = five_days(["ann mon tue", "eve fri thu", "bob tue wed", "cy wed mon tue", "dee thu fri"])
  ranked = ["eve fri dee thu", "bob tue cy wed", "ann mon bob tue cy wed"].map(trade_of)
  expect find_trades(roster, squad_of([])) == ranked

  limit = each(1..=4)
  expect find_trades(roster, squad_of([]), limit: limit) == ranked.first_items(limit)
}

test "a long circle is found when it's asked for" {
  roster = five_days(["ann mon tue", "bob tue wed", "cy wed thu", "dee thu fri", "eve fri mon"])
  expect find_trades(roster, squad_of([])).is_empty()
  expect find_trades(roster, squad_of([]), each(5, Int.max_value()))
    == [trade_of("ann mon bob tue cy wed dee thu eve fri")]
}

test "stale offers, unknown shifts and one's own shift lead nowhere" {
  roster = five_days(["ann mon mon tue sun", "cy tue mon", "dee sun mon", "eve fri"])
  expect find_trades(roster, squad_of([])).is_empty()
  expect find_trades(roster_of([]), squad_of([])).is_empty()
}

test "two crews that can only change places whole are listed once" {
  squad = squad_of(["ann a x", "bob b y", "cy a y", "dee b x"])
  roster = roster_of(
    [shift_at("mon", 0, "a b", "ann bob"), shift_at("tue", 24, "x y", "cy dee")],
    ["ann mon tue", "bob mon tue", "cy tue mon", "dee tue mon"],
  )
  expect find_trades(roster, squad) == [trade_of("ann mon cy tue bob mon dee tue")]
}
