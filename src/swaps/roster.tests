import ./samples { roster_of, shift_at, squad_of }

// Ann works from hour 0 to hour 12, and again from this hour.
fn faults_with_second_shift(hour: Int, min_rest: Duration) -> List<Fault> {
  roster = roster_of([shift_at("a", 0, "", "ann"), shift_at("b", hour, "", "ann")])
  roster.faults(squad_of(["ann"], min_rest))
}

test "exactly the minimum rest is enough, in either order" {
  hour = each(23, -23)
  expect faults_with_second_shift(hour, 11h).is_empty()
  expect faults_with_second_shift(hour, 11h + 1s) == [:short_rest("ann", "a", "b")]
}

test "with no minimum rest, shifts may touch but not overlap" {
  expect faults_with_second_shift(12, 0s).is_empty()
  expect faults_with_second_shift(each(-11, 0, 11), 0s) == [:short_rest("ann", "a", "b")]
}

test "every fault is listed" {
  roster = roster_of([
    shift_at("mon", 0, "driver medic", "ann bob"),
    shift_at("fri", 96, "driver medic", "ann"),
    shift_at("mon-night", 12, "medic", "bob"),
  ])
  expect roster.faults(squad_of(["ann driver medic", "bob medic"]))
    == [:lacks_mix("fri"), :short_rest("bob", "mon", "mon-night")]
}

test "an empty roster has no faults" { expect roster_of([]).faults(squad_of([])).is_empty() }

test "stale offers are listed oldest first, and aren't faults" {
  roster = roster_of([shift_at("mon", 0, "", "ann")], ["cy mon", "ann mon", "ann sun", "bob mon"])
  expect roster.stale_offers().map(seat => "{seat.volunteer} {seat.shift}")
    == ["cy mon", "ann sun", "bob mon"]
  expect roster.faults(squad_of([])).is_empty()
}

test "a crew can't have a name twice" { expect Crew.of(["ann", "bob", "ann"]) is none }
