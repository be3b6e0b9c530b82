// How every command takes its mill file and its seed.
import json
import server/scenarios { run_command }
import /src/helpers { notched_mill, pass_of, plain_mill, small_mill }
import /src/main { refused, with_mill }
import /src/mill { Mill }

test "the example that is printed can be read back" with scenarios {
  with_mill(small_mill(), () => {
    expect mill.parse(run_command("example").stdout).passes.size == 3
  })
}

test "the same seed gives the same report, from a file or from standard input" with scenarios {
  with_mill(small_mill(), () => {
    first = run_command("simulate mill.json")
    expect first.exit_code == 0 and first.stdout.contains("0.00%, which is within the limit of 5%")
    expect run_command("simulate - --seed 1", input: json.encode(small_mill())) == first
    expect run_command("simulate mill.json --seed 2").stdout != first.stdout
  })
}

test "--seed takes the place of the file's seed, in every command" with scenarios {
  command = each("simulate", "profile", "recommend", "order --tex 40 --kg 1")
  var entered = small_mill()
  entered.passes = [pass_of(100, 8, 1)]
  with_mill(entered, () => {
    chosen = run_command("{command} mill.json --seed -7")
    expect chosen.exit_code == 0 and chosen != run_command("{command} mill.json")
    expect chosen == run_command("{command} -", input: json.encode(Mill { ..entered, seed: -7 }))
  })
}

test "a mill without notch_mm gets the answers of one with a notch_mm of 1" with scenarios {
  command = each("recommend", "order --tex 30 --kg 1")
  input = json.encode(small_mill()).replace(`"notch_mm":1,`, "")
  with_mill(small_mill(), () => {
    result = run_command("{command} -", input: input)
    expect not input.contains("notch") and result.exit_code == 0
    expect result == run_command("{command} mill.json")
  })
}

test "a file that can't be used is explained" with scenarios {
  var entered = small_mill()
  entered.rope.sample_m = 1
  entered.passes[0].ropes = 4
  with_mill(entered, () => {
    expect run_command("simulate mill.json")
      == refused("pass 1 gets 1.0 m of rope and needs 1.5 m, so raise sample_m")
    expect run_command("simulate other.json") == refused(`"other.json": no such file or folder`)
    expect run_command("simulate -", input: "\{\n\"seed\": 1,\n}")
      == refused("must be JSON, but has a syntax error at line 3, column 1")
    expect run_command("simulate -", input: json.encode(entered).replace(`"ropes":4`, `"ropes":5`))
      == refused(`"passes[0]": has more ropes than the machine's capacity`)
  })
}

test "a gap that isn't a notch, or a notch_mm that can't be, is refused by every command"
    with scenarios {
  command = each("simulate -", "profile -", "recommend -", "order - --tex 100 --kg 50")
  source = json.encode(notched_mill(92))
  with_mill(plain_mill(), () => {
    for gap_mm in ["100", "125"] {
      expect run_command(command, input: source.replace(`"gap_mm":92`, `"gap_mm":` + gap_mm))
        == refused(`"passes[0]": has a gap that isn't one of the machine's notches`)
    }

    expect run_command(command, input: source.replace(`"notch_mm":10`, `"notch_mm":0`))
      == refused(`"passes[0].machine.notch_mm": must be 1 to 1000`)
    expect run_command(command, input: source.replace(`"notch_mm":10`, `"notch_mm":2.5`))
      == refused(`"passes[0].machine.notch_mm": must be a whole number`)
  })
}

test "a sample that is only just too short isn't said to be as long as is needed" with scenarios {
  var entered = small_mill()
  entered.rope.sample_m = 1
  entered.passes[0] = pass_of(84, 4, 3)
  with_mill(entered, () => {
    expect run_command("simulate mill.json")
      == refused("pass 1 gets 1.0 m of rope and needs 1.1 m, so raise sample_m")
  })
}

test "a sample that is too large, or that makes no yarn, is refused by every command"
    with scenarios {
  command = each("simulate -", "profile -", "recommend -")
  with_mill(small_mill(), () => {
    var entered = small_mill()
    entered.rope = mill.CardedRope { grams_per_m: 1000, sample_m: 10_000 }
    expect run_command(command, input: json.encode(entered))
      == refused("the sample has over 10,000,000 fibers, so lower sample_m")

    entered.rope = mill.CardedRope { grams_per_m: 0.01, sample_m: 501 }
    entered.passes = [pass_of(90, 8, 1)]
    entered.passes[0].machine.max_ratio = 200
    entered.passes[0].ratio = 200
    expect run_command(command, input: json.encode(entered))
      == refused("pass 1 would deliver over 100000.0 m, so lower sample_m")

    // Neither lot's share is enough for half a fiber, so the sample has none.
    entered.rope.sample_m = 1
    entered.lots =
      List.filled(2, mill.Lot { name: "a", share_percent: 50, microns: 150, lengths_mm: [600] })
    expect run_command(command, input: json.encode(entered))
      == refused("pass 1 delivers nothing: the fibers are too short or too few")
  })
}
