// The cards that `order` prints.
import json
import server/scenarios { CommandResult, run_command }
import /src/helpers {
  fixed_pass, frame_mill, notched, plain_mill, small_mill, touchy_mill, wide_mill,
}
import /src/main { printed, refused, with_mill }
import /src/mill

test "a card has a line for each pass and lot, and its total is the lots added up" with scenarios {
  var entered = frame_mill()
  entered.lots = [
    mill.Lot { ..entered.lots[0], share_percent: 75 },
    mill.Lot { name: "fawn", share_percent: 25, microns: 28, lengths_mm: [60, 75] },
  ]
  entered.passes = [fixed_pass(100, 4), fixed_pass(95, 5)]
  entered.passes[1].machine.name = "spinner"
  for edit pass in entered.passes { pass.ratio = 2 }
  with_mill(entered, () => {
    expect run_command("order mill.json --tex 50 --kg 2000 --card") == printed([
      "Order: 2000 kg of 50 tex",
      "1 frame: gap 100 mm, ropes 1, ratio 4",
      "2 spinner: gap 95 mm, ropes 1, ratio 5",
      "Weigh out 2000.2 kg of carded fleece:",
      "white: 1500.1 kg",
      "fawn: 500.1 kg",
    ])
  })
}

test "after the card come a blank line and just what simulate prints" with scenarios {
  var entered = plain_mill()
  entered.passes = [fixed_pass(100, 12)]
  with_mill(entered, () => {
    var chosen = copy entered
    chosen.passes[0].ratio = 2
    simulated = run_command("simulate -", input: json.encode(chosen)).stdout
    card = run_command("order mill.json --tex 50 --kg 1 --card").stdout
    expect run_command("order mill.json --tex 50 --kg 1")
      == CommandResult { stdout: "{card}\n{simulated}" }
  })
}

test "a yarn that is heavier than the rope takes more ropes" with scenarios {
  var entered = frame_mill()
  entered.passes[0].machine.capacity = 2
  with_mill(small_mill(), () => {
    command = "order - --tex 1500.50 --kg 7.25 --card --seed 3"
    expect run_command(command, input: json.encode(entered)) == printed([
      "Order: 7.25 kg of 1500.5 tex",
      "1 frame: gap 100 mm, ropes 2, ratio 1.33",
      "Weigh out 7.3 kg of carded fleece:",
      "white: 7.3 kg",
    ])
  })
}

test "short waste lowers the ratio, and takes more fleece" with scenarios {
  var entered = frame_mill()
  entered.lots = [
    mill.Lot { ..entered.lots[0], share_percent: 80 },
    mill.Lot { name: "noils", share_percent: 20, microns: 25, lengths_mm: [10] },
  ]
  with_mill(entered, () => {
    expect run_command("order mill.json --tex 640 --kg 4.25 --card") == printed([
      "Order: 4.25 kg of 640 tex",
      "1 frame: gap 100 mm, ropes 1, ratio 1.25",
      "Weigh out 5.4 kg of carded fleece:",
      "white: 4.3 kg",
      "noils: 1.1 kg",
    ])
  })
}

test "a card gives a notch, and the saved mill keeps its notches" with scenarios {
  var entered = frame_mill()
  entered.passes = [notched(mill.Pass { ..fixed_pass(142, 12), ratio: 4 }, 42, 200, 50)]
  with_mill(entered, () => {
    expect run_command("order mill.json --tex 100 --kg 50 --card --save new.json") == printed([
      "Order: 50 kg of 100 tex",
      "1 frame: gap 92 mm, ropes 1, ratio 10",
      "Weigh out 50.1 kg of carded fleece:",
      "white: 50.1 kg",
    ])

    expect run_command("order new.json --tex 125 --kg 20 --card") == printed([
      "Order: 20 kg of 125 tex",
      "1 frame: gap 92 mm, ropes 1, ratio 8",
      "Weigh out 20.1 kg of carded fleece:",
      "white: 20.1 kg",
    ])
  })
}

test "each machine has its own notches, and may have just one" with scenarios {
  var entered = frame_mill()
  entered.lots = [
    mill.Lot { ..entered.lots[0], share_percent: 75 },
    mill.Lot { name: "fawn", share_percent: 25, microns: 28, lengths_mm: [60, 75] },
  ]
  entered.passes = [
    notched(fixed_pass(151, 4), 31, 160, 60),
    notched(fixed_pass(95, 5), 95, 104, 10),
  ]
  entered.passes[1].machine.name = "spinner"
  for edit pass in entered.passes { pass.ratio = 2 }
  with_mill(entered, () => {
    expect run_command("order mill.json --tex 50 --kg 12 --card") == printed([
      "Order: 12 kg of 50 tex",
      "1 frame: gap 91 mm, ropes 1, ratio 4",
      "2 spinner: gap 95 mm, ropes 1, ratio 5",
      "Weigh out 12.2 kg of carded fleece:",
      "white: 9.1 kg",
      "fawn: 3.1 kg",
    ])
  })
}

test "an order is filled though the sample is too short for the present setting" with scenarios {
  set_time_limit(120s)
  with_mill(wide_mill(7), () => {
    expect run_command("simulate mill.json")
      == refused("pass 1 gets 7.0 m of rope and needs 8.0 m, so raise sample_m")
    expect run_command("order mill.json --tex 500 --kg 10 --card") == printed([
      "Order: 10 kg of 500 tex",
      "1 frame: gap 90 mm, ropes 2, ratio 4",
      "Weigh out 10.1 kg of carded fleece:",
      "white: 10.1 kg",
    ])
  })
}

test "the yarn that the present setting makes isn't refused for breakage" with scenarios {
  set_time_limit(120s)
  with_mill(touchy_mill(), () => {
    expect run_command("order mill.json --tex 264 --kg 10 --card") == printed([
      "Order: 10 kg of 264 tex",
      "1 frame: gap 80 mm, ropes 1, ratio 1.5",
      "2 spinner: gap 50 mm, ropes 1, ratio 1.26",
      "Weigh out 10.1 kg of carded fleece:",
      "white: 10.1 kg",
    ])
  })
}
