import ./samples { example_roster, example_squad, trade_of }

fn squad_error(from: Str, to: Str) -> Text {
  _ = read_rules(example_squad.replace(from, to)) catch e { return e.reason }
  "accepted"
}

fn roster_error(from: Str, to: Str) -> Text {
  _ = read_roster(example_roster.replace(from, to), read_rules(example_squad)) catch e {
    return e.reason
  }

  "accepted"
}

test "the example is read" {
  rules = read_rules(example_squad)
  roster = read_roster(example_roster, rules)
  expect rules.squad.min_rest == 11h
    and rules.squad.qualifications["Eli"].keys() == ["driver", "medic"]
  expect roster.shifts["mon-day"].needs == ["driver", "medic", "medic"]
  expect roster.shifts["mon-day"].hours.start == time.parse("2027-02-01T12:00:00Z")
  expect roster.offers.size == 6 and roster.faults(rules.squad).is_empty()
}

test "a trade changes only the crews and the offers" {
  rules = read_rules(example_squad)
  saved = apply_trade(example_roster, rules, trade_of("Dee fri-night Gus wed-day"))

  var expected = decode<RosterDocument>(example_roster)
  expected.shifts[1].crew = ["Dee", "Bob", "Eli"]
  expected.shifts[3].crew = ["Gus", "Fay"]
  expected.offers.truncate(4)
  expect decode<RosterDocument>(saved) == expected
}

test "a trade is refused if one of its shifts has started by the time given" {
  rules = read_rules(example_squad)
  swap = trade_of("Dee fri-night Gus wed-day")
  expect apply_trade(example_roster, rules, swap, time.parse("2027-02-03T11:59:59Z"))
    == apply_trade(example_roster, rules, swap)
  expect apply_trade(
    example_roster,
    rules,
    swap,
    time.parse("2027-02-03T12:00:00Z"),
  ) fails Refusal.already_started("wed-day")
}

fn expect_trade_is_saved_for(name: Str) {
  rules = read_rules(example_squad.replace(`"Dee"`, json.quote(name)))
  source = example_roster.replace(`"Dee"`, json.quote(name))
  var trade = trade_of("Gus wed-day Dee fri-night")
  trade.seats[1].volunteer = name
  expect read_roster(apply_trade(source, rules, trade), rules).works(name, "wed-day")
}

test "a name that JSON has to escape is saved" {
  expect_trade_is_saved_for(each(`"Dee"`, `D\e/e\`, `\ud83d`, `\\ud83d`, "Dée 🚑"))
}

test "any other name is saved too" (text: Text) {
  if is_name("Dee{text}") { expect_trade_is_saved_for("Dee{text}") }
}

test "a rest is an hour shorter when the clocks go forward" {
  source = `{"shifts": [`
    + `{"id": "sat", "start": "2027-03-13T08:00:00-05:00", "end": "2027-03-13T20:00:00-05:00",`
    + ` "mix": "car", "crew": ["Dee", "Ann"]},`
    + `{"id": "sun", "start": "2027-03-14T07:00:00-04:00", "end": "2027-03-14T19:00:00-04:00",`
    + ` "mix": "car", "crew": ["Gus", "Ann"]}]}`
  rules = read_rules(example_squad)
  expect read_roster(source, rules).faults(rules.squad) == [:short_rest("Ann", "sat", "sun")]
}

test "mistakes in the squad are named" {
  expect squad_error("11h", "11") == "min_rest must be a length of time, such as 11h or 10h30m"
  expect squad_error("11h", "-1h") == "min_rest can't be negative"
  expect squad_error("Bob", "ANN") == "volunteer ANN is listed twice"
  expect squad_error("Bob", " Ann ") == "volunteer  Ann  is listed twice"
  expect squad_error("Bob", " ")
    == `"volunteers.*, line 5": its name can't be blank or have control characters`
  expect squad_error("Bob", "Ann") == `"volunteers.*, line 5": appears twice`
  expect squad_error("Bob", `B\nb`)
    == `"volunteers.*, line 5": its name can't be blank or have control characters`
  expect squad_error("mixes", "mixs") == "line 12: mixs isn't allowed here. Did you mean mixes?"
}

test "mistakes in a shift are named" {
  expect roster_error(`"id": "wed-day"`, `"id": "mon-day"`) == "shift mon-day is listed twice"
  expect roster_error("01T19", "01T07") == "shift mon-day: it must end after it starts"
  expect roster_error("-05:00", "")
    == "shift mon-day: 2027-02-01T07:00:00 isn't a time such as 2027-02-01T07:00:00-05:00"
  expect roster_error("car", "bike") == "shift fri-day: there's no mix bike"
  expect roster_error("Eli", "Zed") == "shift wed-day: Zed isn't in the squad"
  expect roster_error("Eli", "Bob") == "shift wed-day: someone is in its crew twice"
}

test "mistakes in an offer are named" {
  expect roster_error(`"volunteer": "Fay"`, `"volunteer": "Ann"`)
    == "Ann's offer of mon-day is listed twice"
  expect roster_error(`"volunteer": "Fay"`, `"volunteer": "Zed"`)
    == "Zed's offer of mon-day: Zed isn't in the squad"
  expect roster_error(`"shift": "fri-day"`, `"shift": "sun"`)
    == "Cy's offer of sun: there's no shift sun"
  expect roster_error(`["mon-day"]`, `["sun"]`) == "Cy's offer of fri-day: there's no shift sun"
}

test "a field that the next save would lose is refused" {
  expect roster_error(`"mix": "car"`, `"mix": "car", "note": "x"`)
    == `"shifts[2]": line 8: the name at column 20 isn't allowed here`
}
