import ./samples { plan_of, roster_of, shift_at, squad_of }

fn judge(roster: Roster, trades: [Str]) -> Refusal? {
  plan_of(trades).refusal(roster, squad_of([]))
}

test "a plan without trades changes nothing" {
  var roster = roster_of([shift_at("mon", 0, "driver", "ann")], ["ann mon", "bob mon"])
  before = roster
  plan_of([]).apply(edit roster, squad_of([]))
  expect roster == before
}

test "a shift can't be passed on, or taken by someone who leaves it in another trade" {
  roster = roster_of(
    [
      shift_at("mon", 0, "", "ann"),
      shift_at("wed", 48, "", "ann bob"),
      shift_at("fri", 96, "", "cy"),
    ],
    ["ann mon wed fri", "ann wed fri", "ann fri wed", "bob wed mon fri", "cy fri mon wed"],
  )
  expect judge(roster, ["ann mon cy fri", "ann fri bob wed"])
    == :not_on_shift(Seat { volunteer: "ann", shift: "fri" })
  expect judge(roster, ["ann wed cy fri", "ann mon bob wed"])
    == :already_on_shift(Seat { volunteer: "ann", shift: "wed" })
}

test "the same trade can't be made twice" {
  roster = roster_of(
    [shift_at("mon", 0, "", "ann"), shift_at("wed", 48, "", "bob")],
    ["ann mon wed", "bob wed mon"],
  )
  expect judge(roster, ["ann mon bob wed", "bob wed ann mon"])
    == :gives_up_twice(Seat { volunteer: "bob", shift: "wed" })
}

fn two_swaps_with_gap(hours: Int) -> Refusal? {
  roster = roster_of(
    [
      shift_at("mon", 0, "", "ann"),
      shift_at("tue", 12, "", "ann"),
      shift_at("fri", 96, "", "bob"),
      shift_at("sat", 108 + hours, "", "cy"),
    ],
    ["ann mon fri", "bob fri mon", "ann tue sat", "cy sat tue"],
  )
  judge(roster, ["ann mon bob fri", "ann tue cy sat"])
}

test "two shifts that someone takes need a full rest between them, and no more" {
  expect two_swaps_with_gap(11) is none
  expect two_swaps_with_gap(each(10, 0, -12)) == :would_leave(:short_rest("ann", "sat", "fri"))
}
