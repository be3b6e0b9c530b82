// All that the commands print for a few small mills, to the byte.
import json
import server/scenarios { CommandResult, run_command }
import /src/helpers { fixed_pass, notched, plain_mill }
import /src/main { refused, with_mill }
import /src/mill { Pass }

const expected = embed "printed/"

fn printed_in(name: Str) -> CommandResult {
  (_, bytes) = expected.first_where(file => file.0 == name) else panic("printed/ has no {name}")
  CommandResult { stdout: bytes.utf8() else panic("it's text") }
}

test "a setting that is over the limit is shown, given up, and replaced in the saved mill"
    with scenarios {
  var entered = plain_mill()
  entered.rope.grams_per_m = 0.5
  entered.passes = [notched(Pass { ..fixed_pass(50, 12), ratio: 4 }, 50, 90, 40)]
  with_mill(entered, () => {
    expect run_command("recommend mill.json --save new.json")
      == printed_in("recommend_over_limit.txt")
    expect run_command("simulate new.json --at 5.5") == printed_in("simulate_saved.txt")
    expect run_command("simulate new.json --at 15.2")
      == refused("--at is beyond the yarn, which ends at 15.19 m")
    expect run_command("simulate mill.json") == printed_in("simulate_over_limit.txt")
  })
}

test "a machine's only setting is kept, but its gentlest is refused for long fibers"
    with scenarios {
  var entered = plain_mill()
  entered.passes = [Pass { ..fixed_pass(100, 12), ratio: 2 }]
  input = json.encode(entered)
  entered.lots[0].lengths_mm = [200]
  entered.passes[0].machine.min_gap_mm = 80
  with_mill(entered, () => {
    expect run_command("recommend -", input: input) == printed_in("recommend_kept.txt")
    result = run_command("recommend mill.json")
    expect result.exit_code == 1 and result.stdout == "" and result.stderr.contains("gentlest")
  })
}

test "the shortest sample that can be followed has a profile" with scenarios {
  var entered = plain_mill()
  entered.rope.grams_per_m = 0.01
  entered.rope.sample_m = 1
  entered.passes = [fixed_pass(250, 12)]
  with_mill(entered, () => {
    expect run_command("profile mill.json") == printed_in("profile.csv")
  })
}
