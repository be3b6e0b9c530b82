// What `--save` writes, and when it writes nothing.
import json
import server/scenarios { run_command }
import /src/helpers { frame_mill, pass_of, quick_mill, small_mill }
import /src/main { printed, refused, with_mill }

test "simulating the saved mill prints the same report" with scenarios {
  command = each("recommend mill.json --seed 5", "order - --tex 40 --kg 1 --seed 5")
  var entered = small_mill()
  entered.passes = [pass_of(100, 2, 1)]
  with_mill(entered, () => {
    result = run_command("{command} --save new.json", input: json.encode(entered))
    expect result == run_command(command, input: json.encode(entered))
    again = run_command("simulate new.json")
    expect again.exit_code == 0 and result.stdout.ends_with("\n\n{again.stdout}")
    expect again != run_command("simulate mill.json --seed 5")
  })
}

test "an order is saved once, and the same name is then refused" with scenarios {
  with_mill(frame_mill(), () => {
    expect run_command("order mill.json --tex 100 --kg 50 --card --save new.json") == printed([
      "Order: 50 kg of 100 tex",
      "1 frame: gap 100 mm, ropes 1, ratio 10",
      "Weigh out 50.1 kg of carded fleece:",
      "white: 50.1 kg",
    ])

    saved = scenarios.read_file("new.json")
    expect run_command("order mill.json --tex 125 --kg 50 --card --save new.json")
      == refused(`can't save "new.json": it already exists`)
    expect saved is not none and scenarios.read_file("new.json") == saved
  })
}

test "a refusal saves nothing, and a name that is taken is refused first" with scenarios {
  command = each("recommend mill.json", "order mill.json --tex 50 --kg 1")
  var entered = quick_mill()
  entered.lots[0].lengths_mm = [200]
  with_mill(entered, () => {
    expect run_command("{command} --save new.json").exit_code == 1
    expect scenarios.read_file("new.json") is none
    expect run_command("{command} --save mill.json")
      == refused(`can't save "mill.json": it already exists`)
    expect scenarios.read_file("mill.json") == json.encode(entered)
  })
}

test "a mill that can't be written exits with 3, and nothing is printed" with scenarios {
  command = each("recommend mill.json", "order mill.json --tex 50 --kg 1")
  with_mill(quick_mill(), () => {
    name = each("missing/new.json", "new.json")
    if name == "new.json" { scenarios.main_host().edit_disk(disk => disk.free_bytes = 0) }
    result = run_command("{command} --save {name}")
    expect result.exit_code == 3 and result.stdout == "" and result.stderr.contains("can't save")
    expect scenarios.read_file(name) is none
  })
}

test "of two runs that save under one name at once, only one does" with scenarios {
  with_mill(quick_mill(), () => {
    scenarios.check_concurrent(
      "order mill.json --tex 80 --kg 1 --card --save new.json",
      "recommend mill.json --save new.json",
    )
  })
}

test "a mill is saved whole or not at all" with scenarios {
  set_time_limit(120s)
  with_mill(quick_mill(), () => {
    scenarios.check_all_or_nothing("order mill.json --tex 80 --kg 1 --card --save new.json")
  })
}
