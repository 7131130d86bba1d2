// Short ways for tests to write down a squad and a roster.
import ./plan { Plan }
import ./roster { Hours, Roster, Seat, Shift }
import ./squad { Squad }
import ./trade { Trade }

pub fn names(text: Str) -> List<Text> { text.words().map(word => "{word}") }

// Each line is a name and its qualifications, as in "ann driver medic".
pub fn squad_of(lines: [Str], min_rest: Duration = 11h) -> Squad {
  qualifications = Map.of(lines.map(names), words => (words[0], Set.of(words[1..])))
  Squad { qualifications, min_rest }
}

// A shift of 12 hours that starts at this hour of the week.
pub fn shift_at(id: Str, hour: Int, needs: Str, crew: Str) -> (Text, Shift) {
  start = Moment.epoch() + 1h * hour
  (id, Shift { hours: Hours { start, end: start + 12h }, needs: names(needs), crew: names(crew) })
}

// Each offer is a name, the shift offered and those accepted, as in "ann mon tue wed".
pub fn roster_of(take shifts: List<(Text, Shift)>, offers: [Str] = []) -> Roster {
  Roster {
    shifts: Map.of_pairs(shifts),
    offers: Map.of(
      offers.map(names),
      words => (Seat { volunteer: words[0], shift: words[1] }, Set.of(words[2..])),
    ),
  }
}

// Each volunteer is followed by the shift that they give up, as in "ann mon bob wed".
pub fn trade_of(text: Str) -> Trade {
  words = names(text)
  Trade { seats: words.chunks(2).map(pair => Seat { volunteer: pair[0], shift: pair[1] }) }
}

pub fn plan_of(trades: [Str]) -> Plan { Plan { trades: trades.map(trade_of) } }

pub const example_squad: Str = embed "../../example/squad.json"
pub const example_roster: Str = embed "../../example/roster.json"
