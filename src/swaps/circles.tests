import ./model { World }

// The search works from the links alone, so these offers can't cost it anything.
test "offers that no trade can use make no difference to the links" {
  for seed in 0..200 {
    for world in [World(u64(seed)), World.under_way(u64(seed))] {
      squad = world.as_squad()
      var tidy = world.as_roster(), littered = world.as_roster()
      tidy.offers.retain((seat, _) => littered.is_in_play(seat))
      for volunteer, _ in squad.qualifications {
        for shift, _ in tidy.shifts {
          seat = Seat { volunteer, shift }
          if not tidy.is_in_play(seat) { littered.offers[seat] = Set.of(tidy.shifts.keys()) }
        }
      }

      for max_people in 3..=5 {
        expect Circles(littered, squad, max_people).links == Circles(tidy, squad, max_people).links
      }
    }
  }
}
