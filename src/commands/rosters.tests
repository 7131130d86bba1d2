// Rosters for the example's squad, as the text of their files.
import json
import time
import ../swaps/samples { example_roster, names }

fn shift_json(id: Str, start: Str, end: Str, crew: [Text]) -> Text {
  hours = "\"start\": \"{start}\", \"end\": \"{end}\""
  "\{\"id\": \"{id}\", {hours}, \"mix\": \"car\", \"crew\": {json.encode(copy crew)}}"
}

// An offer is written as in "Ann d1 for n1".
fn offer_json(text: Str) -> Text {
  [name, given, "for", wanted] = text.words().list() else panic("it's an offer")
  "\{\"volunteer\": \"{name}\", \"shift\": \"{given}\", \"accepts\": [\"{wanted}\"]}"
}

// The example, with these shifts and offers at the ends of its lists.
pub fn example_with(shifts: [Text] = [], offers: [Str] = []) -> Text {
  example_roster
    .replace("\n  ],", shifts.map(entry => ",{entry}").join("") + "],")
    .replace("\n  ]\n", offers.map(offer => ",{offer_json(offer)}").join("") + "]")
}

// Of these, only Dee is on the shift that's offered.
pub const extra_offers = [
  "Gus fri-night for mon-day",
  "Dee mon-day for fri-night",
  "Gus fri-day for mon-day",
  "Ann fri-night for wed-day",
]

const dee_and_fay: List<Text> = ["Dee", "Fay"]

pub const jan_day =
  shift_json("jan-day", "2027-01-04T07:00:00-05:00", "2027-01-04T19:00:00-05:00", dee_and_fay)

pub const jan_night =
  shift_json("jan-night", "2027-01-04T19:00:00-05:00", "2027-01-05T07:00:00-05:00", dee_and_fay)

pub const tue_late =
  shift_json("tue-late", "2027-02-02T12:00:00-05:00", "2027-02-02T20:01:00-05:00", dee_and_fay)

pub const sat_day =
  shift_json("sat-day", "2027-02-06T07:00:00-05:00", "2027-02-06T19:00:00-05:00", dee_and_fay)

pub const bob_accepts_monday = example_roster.replace(
  `"wed-day", "accepts": ["fri-day"]`,
  `"wed-day", "accepts": ["fri-day", "mon-day"]`,
)

// d5 is 07:00 to 19:00 UTC on 5 March 2027, and n5 is the twelve hours after it.
fn march_shift(text: Str) -> Text {
  words = names(text)
  day = words[0][1..].to_int() else panic("a shift is named for its day")
  start = (time.parse("2027-02-28T07:00:00Z") else panic("it's a time"))
    + 24h * day
    + if words[0].starts_with("n") { 12h } else { 0h }
  shift_json(words[0], time.format(start), time.format(start + 12h), words[1..])
}

// The shifts are written as in "d1 Dee Ann, n1 Gus Bob", and the offers likewise.
fn march(shifts: Str, offers: Str) -> Text {
  shift_list = shifts.split(',').map(march_shift).join(",")
  "\{\"shifts\": [{shift_list}], \"offers\": [{offers.split(',').map(offer_json).join(",")}]}"
}

pub fn one_shift_twice() -> Text {
  march(
    "d1 Dee Ann, d3 Gus Ann, d5 Dee Bob Cy",
    "Bob d5 for d3, Ann d1 for d5, Ann d3 for d5, Cy d5 for d1",
  )
}

pub fn day_and_night(other: Str = "n5") -> Text {
  march(
    "d1 Dee Ann, d3 Gus Ann, d5 Dee Bob, {other} Gus Cy",
    "Ann d3 for {other}, Ann d1 for d5, Bob d5 for d1, Cy {other} for d3",
  )
}

pub fn whole_new_crew() -> Text {
  march(
    "d1 Dee Gus Ann, d3 Eli Bob, d5 Eli Cy, d7 Dee Eli",
    "Dee d1 for d3, Bob d3 for d1, Gus d1 for d5, Cy d5 for d1, Ann d1 for d7, Eli d7 for d1",
  )
}

pub fn night_after_a_day_given_up() -> Text {
  march(
    "d1 Dee Ann, d3 Dee Ann, n3 Gus Bob, d7 Gus Cy",
    "Ann d1 for n3, Bob n3 for d1, Ann d3 for d7, Cy d7 for d3",
  )
}
