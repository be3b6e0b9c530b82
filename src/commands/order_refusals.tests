// When `order` refuses, and what it says.
import json
import server/scenarios { run_command }
import /src/helpers { fixed_pass, frame_mill, plain_mill, samples_of, touchy_mill, wide_mill }
import /src/line
import /src/main { cannot_be_made, refused, with_mill }
import /src/mill
import /src/order

test "an order's weight and kilos are needed, and have to be in range" with scenarios {
  with_mill(plain_mill(), () => {
    for tex in ["0.99", "100000.01", "50.001", "fine"] {
      expect run_command("order mill.json --tex {tex} --kg 1").exit_code == 2
    }

    for rest in [
      "--tex 50",
      "--kg 1",
      "--tex 50 --kg 0",
      "--tex 50 --kg 100000.01",
      "--tex 50 --kg 1.001",
    ] {
      expect run_command("order mill.json {rest}").exit_code == 2
    }

    for rest in ["--tex 1 --kg 0.01", "--tex 100000 --kg 100000"] {
      expect run_command("order mill.json {rest}").stderr.contains("reach")
    }
  })
}

test "an order that is out of reach is given the lightest and heaviest yarn" with scenarios {
  with_mill(frame_mill(), () => {
    expect run_command("order mill.json --tex 70 --kg 10") == cannot_be_made(
      "70 tex is out of the machines' reach. Their lightest yarn is 83.33 tex and their heaviest is 1000 tex"
    )

    var entered = plain_mill()
    entered.passes = [fixed_pass(100, 1.25)]
    entered.passes[0].machine.capacity = 2
    expect run_command("order - --tex 120 --kg 10", input: json.encode(entered)) == cannot_be_made(
      "120 tex is out of the machines' reach. Their lightest yarn is 80 tex and their heaviest is 200 tex, but no whole numbers of ropes give that weight"
    )
  })
}

test "an order that is too fine is told how many fibers across it would be" with scenarios {
  var entered = frame_mill()
  entered.passes[0].machine.max_ratio = 60
  with_mill(entered, () => {
    expect run_command("order mill.json --tex 20 --kg 10")
      == cannot_be_made("the yarn would be 31.1 fibers across, and it takes 40 to spin")
    expect run_command("order mill.json --tex 25.71 --kg 10").stderr.contains(" 39.9 fibers")
  })
}

test "an order that breaks too much is given the least breakage on each sample" with scenarios {
  var entered = frame_mill()
  entered.lots[0].lengths_mm = [150]
  entered.passes[0].ratio = 1.05
  trial = order.try_aimed(entered, samples_of(entered), entered.passes, 100)
  breaks = [trial.run.breaks_percent(), trial.check.breaks_percent()]
  expect breaks[0] != breaks[1]
  with_mill(entered, () => {
    expect run_command("order mill.json --tex 100 --kg 10") == cannot_be_made(
      "no setting tried kept to the breakage limit of 2.00% on both samples. The least was {breaks[0]}% on one and {breaks[1]}% on the other"
    )
  })
}

test "a finer yarn than the present setting makes can still be refused for it" with scenarios {
  set_time_limit(120s)
  with_mill(touchy_mill(), () => {
    result = run_command("order mill.json --tex 250 --kg 10 --card")
    expect result.exit_code == 1 and result.stdout == "" and result.stderr.contains("breakage")
  })
}

test "if the samples' weights disagree, a longer sample is asked for, and that helps"
    with scenarios {
  var entered = plain_mill()
  entered.rope.unevenness_percent = 40
  entered.rope.sample_m = 1
  entered.passes = [mill.Pass { ..fixed_pass(200, 12), ratio: 2 }]
  tex = samples_of(entered).map(sample => {
    line.run(sample, entered.passes).yarn().evenness.mean_tex.to_fixed(2)
  })

  with_mill(entered, () => {
    expect run_command("order mill.json --tex 50 --kg 10") == cannot_be_made(
      "the two samples' weights disagree too much, so raise sample_m. They came to {tex[0]} and {tex[1]} tex, and both have to be within 2% of 50"
    )

    var longer = copy entered
    longer.rope.sample_m = 20
    expect run_command("order - --tex 50 --kg 10", input: json.encode(longer)).exit_code == 0
  })
}

test "an order refuses a sample of the wrong size, or one that makes no yarn" with scenarios {
  command = "order - --tex 50 --kg 1"
  with_mill(plain_mill(), () => {
    var entered = plain_mill()
    entered.rope.sample_m = 1
    entered.passes = [fixed_pass(300, 8)]
    expect run_command(command, input: json.encode(entered)) == refused(
      "a setting couldn't be tried: pass 1 gets 1.0 m of rope and needs 1.2 m, so raise sample_m"
    )

    entered.lots[0].lengths_mm = [11]
    expect run_command(command, input: json.encode(entered)) == refused(
      "a setting couldn't be tried: pass 1 delivers nothing: the fibers are too short or too few"
    )

    entered.rope.sample_m = 10_000
    expect run_command(command, input: json.encode(entered))
      == refused("the sample has over 10,000,000 fibers, so lower sample_m")
  })
}

test "an order is refused if the sample is too short for every setting" with scenarios {
  var entered = wide_mill(3)
  entered.passes[0].machine.min_gap_mm = 990
  with_mill(entered, () => {
    expect run_command("order mill.json --tex 500 --kg 10 --card") == refused(
      "a setting couldn't be tried: pass 1 gets 3.0 m of rope and needs 4.0 m, so raise sample_m"
    )
  })
}
