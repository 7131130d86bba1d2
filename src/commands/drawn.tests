// Compares every command with the slow model in swaps/model.tests, on drawn rosters.
import json
import server/scenarios { CommandResult, read_file, run_command, write_file }
import ../main { applied, apply_lines, with_example }
import ../swaps/model { Offer, World }
import ../wording

fn write_files_of(world: World) {
  write_file("squad", world.squad_json())
  write_file("roster", world.roster_json())
}

fn words_for(offers: [Offer]) -> Text {
  offers.map(offer => "{offer.person} {offer.gives}").join(" ")
}

fn moves_for(offers: [Offer]) -> Text {
  var lines = ""
  for at, offer in offers {
    taken = offers[(at + 1) % offers.size].gives
    lines.add("  {offer.person} gives up {offer.gives} and takes {taken}\n")
  }

  lines
}

fn listing_for(circles: [List<Offer>]) -> Text {
  circles.map(offers => "{words_for(offers)}\n{moves_for(offers)}").join("")
}

fn stale_warnings_for(world: World) -> Text {
  world.stale_offers()
    .map(offer => "swaps: warning: {offer.person} offers {offer.gives} but isn't on it\n")
    .join("")
}

fn fault_warning_for(world: World) -> Text {
  count = world.faults().size
  if count == 0 { return "" }
  "swaps: warning: the roster has {count.with_noun("fault", "faults")}; see `swaps check`\n"
}

fn expect_faults_of(world: World) {
  faults = world.faults().map(fault => wording.fault(fault))
  checked = run_command("check squad roster")
  expect checked.exit_code == if faults.is_empty() { 0 } else { 1 }
  expect checked.stderr == stale_warnings_for(world)
  if not faults.is_empty() {
    expect checked.stdout.lines().map(line => "{line}").sorted() == faults.sorted()
  }
}

// Returns the circles that were listed.
fn expect_listing_of(world: World) -> List<List<Offer>> {
  ranked = world.circles(4)
  best = copy ranked.first_items(20)
  var expected = listing_for(best)
  if ranked.is_empty() { expected.add("No trade of up to 4 people is possible.\n") }
  if ranked.size > 20 {
    expected.add("There are more trades. Use --top or --all to see them.\n")
  }

  listed = run_command("list squad roster {world.now_option()}")
  expect listed.exit_code == 0 and listed.stdout == expected
  expect listed.stderr == fault_warning_for(world) + stale_warnings_for(world)
  best
}

// Every trade that's listed is tried in turn, so that many have been spoiled by then.
fn compare_commands_with_model(drawn: World) {
  var world = copy drawn
  with_example(() => {
    write_files_of(world)
    expect_faults_of(world)
    for offers in reverse expect_listing_of(world) {
      saved = read_file("roster")
      ran = run_command("apply squad roster {words_for(offers)} {world.now_option()}")
      if world.after(offers) is some(next) {
        world = next
        expect ran == CommandResult { stdout: "Applied:\n{moves_for(offers)}" }
        expect read_file("roster") == json.pretty(world.roster_json()) + "\n"
      } else {
        expect ran.exit_code == 1 and read_file("roster") == saved
      }
    }

    expect_faults_of(world)
    _ = expect_listing_of(world)
  })
}

test "the commands, and the file they save, agree with the model" (seed: u64) with scenarios {
  compare_commands_with_model(each(World(seed), World.under_way(seed)))
}

test "they agree on a roster that has more trades than list shows" with scenarios {
  crowded = List
      .filled_by(1000, seed => u64(seed))
      .first_where(seed => World(seed).circles(4).size > 21)
    else panic("some roster has that many")
  compare_commands_with_model(World(crowded))
}

test "the plan that's printed, and the file that applying it saves, agree with the model" (
  seed: u64,
) with scenarios {
  world = each(World(seed), World.under_way(seed))
  best = world.best_plan(4)
  var expected = listing_for(best)
  for offer in world.live_offers() {
    if not best.any(offers => offers.has(offer)) {
      expected.add("# {offer.person} keeps {offer.gives}\n")
    }
  }

  expected.add("# Offers served: {best.sum(offers => offers.size)} of {world.live_offers().size}\n")
  with_example(() => {
    write_files_of(world)
    expect run_command("plan squad roster {world.now_option()}") == CommandResult {
      stdout: expected,
      stderr: fault_warning_for(world) + stale_warnings_for(world),
    }

    if best.is_empty() { return }

    expect apply_lines(expected, world.now_option()) == applied(expected)
    expect read_file("roster")
      == world.after_plan(best).map(next => json.pretty(next.roster_json()) + "\n")
  })
}
