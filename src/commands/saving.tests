// The roster file stays whole if the machine fails, or if two commands run at once.
import server/scenarios { check_all_or_nothing, check_concurrent, write_file }
import ../main { example_plan, with_example }
import ../swaps/samples { example_squad }

// With no minimum rest, Cy and Fay can swap, which competes with the circle for Cy's seat.
table Concurrent | arguments: Str {
  circle         | "apply squad roster Ann mon-day Bob wed-day Cy fri-day"
  rival          | "apply squad roster Cy fri-day Fay mon-day"
  unrelated      | "apply squad roster Dee fri-night Gus wed-day"
  list           | "list squad roster"
  whole_plan     | "apply-plan squad roster plan"
}

test "whatever fails, the roster is the old one or the new one" with scenarios {
  with_example(() => check_all_or_nothing("apply squad roster Ann mon-day Bob wed-day Cy fri-day"))
}

test "whatever fails, a plan happens completely or not at all" with scenarios {
  with_example(() => {
    write_file("plan", example_plan)
    check_all_or_nothing("apply-plan squad roster plan")
  })
}

test "two commands at once act as if one ran after the other" (
  first: Concurrent,
  second: Concurrent,
) with scenarios {
  with_example(() => {
    write_file("squad", example_squad.replace("11h", "0h"))
    write_file("plan", example_plan)
    check_concurrent(first.arguments, second.arguments)
  })
}
