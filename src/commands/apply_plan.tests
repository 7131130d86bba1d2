// Which plans `apply-plan` makes, and why it refuses the others.
import server/scenarios { run_command, write_file }
import ../main {
  applied, apply_lines, circle, drivers_swap, example_plan, nothing_to_apply, refused, saved_crews,
  saved_offers, unusable, with_example,
}
import ./rosters {
  bob_accepts_monday, day_and_night, example_with, extra_offers, night_after_a_day_given_up,
  one_shift_twice, whole_new_crew,
}

test "a plan's trades are all applied, and only once" with scenarios {
  with_example(() => {
    plan = each(example_plan, "{circle}\n\t # a note\n{drivers_swap}")
    expect apply_lines(plan) == applied(plan)
    expect saved_crews()
      == ["mon-day Dee Cy Fay", "wed-day Dee Ann Eli", "fri-day Eli Bob", "fri-night Gus Fay"]
    expect saved_offers() == ["Fay mon-day"]
    expect apply_lines(example_plan) == refused("plan", "Dee isn't on fri-night")
  })
}

test "a plan without trades writes nothing, but needs a roster" with scenarios {
  with_example(() => {
    expect apply_lines(each("", "\n  # Ann mon-day Bob wed-day\n# Offers served: 0 of 1\n"))
      == nothing_to_apply()
    expect run_command("apply-plan squad x plan") == unusable("x: no such file or folder")
  })
}

test "nobody gives up a shift twice" with scenarios {
  with_example(() => {
    write_file("roster", bob_accepts_monday)
    expect apply_lines("Ann mon-day Bob wed-day\n{circle}")
      == refused("plan", "Ann would give up mon-day twice")
  })
}

test "nobody takes a shift twice" with scenarios {
  with_example(() => {
    write_file("roster", one_shift_twice())
    expect apply_lines("Bob d5 Ann d3\nAnn d1 Cy d5") == refused("plan", "Ann would take d5 twice")
  })
}

test "two trades that are fine alone are refused if together they cost a rest" with scenarios {
  with_example(() => {
    write_file("roster", day_and_night())
    expect apply_lines("Ann d3 Cy n5\nAnn d1 Bob d5")
      == refused("plan", "in the roster it would leave, Ann has too little rest between d5 and n5")
  })
}

test "a third trade can restore the mix that two others take away" with scenarios {
  with_example(() => {
    write_file("roster", whole_new_crew())
    expect apply_lines("Dee d1 Bob d3\nGus d1 Cy d5")
      == refused("plan", "in the roster it would leave, d1 lacks its required mix")
    expect apply_lines("Dee d1 Bob d3\nGus d1 Cy d5\nAnn d1 Eli d7").exit_code == 0
    expect saved_crews()[0] == "d1 Bob Cy Eli"
  })
}

test "trades that only work together are accepted, in either order" with scenarios {
  with_example(() => {
    write_file("roster", night_after_a_day_given_up())
    expect apply_lines("Ann d1 Bob n3")
      == refused("plan", "in the roster it would leave, Ann has too little rest between d3 and n3")
    expect apply_lines(each("Ann d1 Bob n3\nAnn d3 Cy d7", "Ann d3 Cy d7\nAnn d1 Bob n3")).exit_code
      == 0
    expect saved_crews() == ["d1 Dee Bob", "d3 Dee Cy", "n3 Gus Ann", "d7 Gus Ann"]
  })
}

test "a plan can't pass a shift on, and removes the forgotten offer of it" with scenarios {
  with_example(() => {
    write_file("roster", example_with(offers: extra_offers[..2]))
    expect apply_lines("{drivers_swap}Gus fri-night Dee mon-day")
      == refused("plan", "Gus isn't on fri-night")
    expect apply_lines(example_plan) == applied(example_plan)
    expect saved_offers() == ["Fay mon-day", "Dee mon-day"]
  })
}
