fn refusal(from: Str, to: Str) -> Text {
  _ = parse(example.replace(from, to)) catch e { return "{e}" }
  "accepted"
}

test "the example is read, with defaults for what it leaves out" {
  mill = parse(example)
  expect mill.lots.map(lot => lot.stretch_percent.units) == [35_00, 30_00]
  expect mill.passes.map(pass => pass.ropes) == [4, 3, 1]
  expect mill.passes[0].machine.hold_mm == 40 and mill.passes[0].machine.notch_mm == 1
}

test "only whole ropes are accepted, up to the machine's capacity" {
  expect refusal(`"ropes": 4`, `"ropes": 8`) == "accepted"
  expect refusal(`"ropes": 4`, `"ropes": 9`)
    == `"passes[0]": has more ropes than the machine's capacity`
  expect refusal(`"ropes": 4`, `"ropes": 2.5`) == `"passes[0].ropes": must be a whole number`
  expect refusal(`"ropes": 4`, `"ropes": 0`) == `"passes[0].ropes": must be 1 to 64`
}

test "a setting that the machine can't take is refused" {
  expect refusal(`"gap_mm": 180`, `"gap_mm": 201`)
    == `"passes[2]": has a gap outside the machine's range`
  expect refusal(`"gap_mm": 180`, `"gap_mm": 89`)
    == `"passes[0]": has a gap outside the machine's range`
  expect refusal(`"ratio": 8`, `"ratio": 20.01`)
    == `"passes[2]": has a ratio above the machine's max_ratio`
  expect refusal(`"ratio": 8`, `"ratio": 0.99`) == `"passes[2].ratio": must be 1 to 200`
}

test "a gap has to be a notch, counted from its own machine's narrowest" {
  // The spinner's gap is 180 mm, and the other machines keep every millimeter.
  expect refusal(`"min_gap_mm": 80`, `"min_gap_mm": 82, "notch_mm": 49`) == "accepted"
  expect refusal(`"min_gap_mm": 80`, `"min_gap_mm": 80, "notch_mm": 60`)
    == `"passes[2]": has a gap that isn't one of the machine's notches`
  expect refusal(`"min_gap_mm": 80`, `"min_gap_mm": 181, "notch_mm": 60`)
    == `"passes[2]": has a gap outside the machine's range`
}

type NearGap = Int where -100 <= it <= 1100

test "the notches, and rounding to them, are as counting up from the narrowest finds" (
  ends: [GapMm; 2],
  notch_mm: NotchMm,
  gap_mm: NearGap,
) {
  min_gap_mm = min(ends[0], ends[1])
  max_gap_mm = max(ends[0], ends[1])
  machine = Machine { name: "a", capacity: 1, min_gap_mm, max_gap_mm, notch_mm, max_ratio: 1 }
  var notches = List<Int>()
  for notch in min_gap_mm..=max_gap_mm by notch_mm { notches.push(notch) }

  for any_mm in 0..=2000 { expect machine.has_notch_at(any_mm) == notches.has(any_mm) }
  widest = notches[notches.size - 1]
  expect machine.widest_notch() == widest
  expect machine.round_down(gap_mm)
    == (notches.last_where(notch => notch <= gap_mm) else notches[0])
  expect machine.round_up(gap_mm) == (notches.first_where(notch => notch >= gap_mm) else widest)
}

test "a mistake in the blend is refused" {
  expect refusal(`"share_percent": 75`, `"share_percent": 74.99`)
    == `"lots": the shares have to add up to 100`
  expect refusal(`"stretch_percent"`, `"strech_percent"`)
    == `"lots[1]": line 23: strech_percent isn't allowed here. Did you mean stretch_percent?`
}

// A machine that takes any setting, so that only a number's own range can refuse it.
const roomy_mill: Str = """
    \{"max_breaks_percent":2, "rope":\{"grams_per_m":2, "unevenness_percent":2, "sample_m":2},
    "lots":[\{"name":"a", "share_percent":100, "microns":25, "stretch_percent":2, "lengths_mm":[2]}],
    "passes":[\{"gap_mm":90, "ratio":1, "ropes":1, "machine":\{"name":"b", "capacity":64,
    "min_gap_mm":20, "max_gap_mm":1000, "max_ratio":200, "hold_mm":2}}]}
    """

// Whether the file is accepted with this value in place of the one that `name` has.
fn accepts(name: Str, value: Str) -> Bool {
  (before, some(rest)) = roomy_mill.cut_text("\"{name}\":") else panic("there is no {name}")
  end = rest.find_in(ascii_set(",}")) else panic("a value ends")
  _ = parse("{before}\"{name}\":{value}{rest[end..]}") catch _ { return false }
  true
}

test "each number is accepted at both ends of the range in README.md, and not beyond" {
  (name, under, lowest, highest, over) = each(
    ("max_breaks_percent", "-0.01", "0", "100", "100.01"),
    ("grams_per_m", "0", "0.01", "1000", "1000.01"),
    ("unevenness_percent", "-0.01", "0", "40", "40.01"),
    ("sample_m", "0", "1", "10000", "10001"),
    ("microns", "4.99", "5", "150", "150.01"),
    ("lengths_mm", "[0.99]", "[1]", "[600]", "[600.01]"),
    ("stretch_percent", "-0.01", "0", "100", "100.01"),
    ("gap_mm", "19", "20", "1000", "1001"),
    ("ratio", "0.99", "1", "200", "200.01"),
    ("ropes", "0", "1", "64", "65"),
    ("capacity", "0", "1", "64", "65"),
    ("min_gap_mm", "19", "20", "90", "91"),
    ("max_gap_mm", "89", "90", "1000", "1001"),
    ("max_ratio", "0.99", "1", "200", "200.01"),
    ("hold_mm", "0", "1", "10000", "10001"),
  )
  expect accepts(name, lowest) and accepts(name, highest)
  expect not accepts(name, under) and not accepts(name, over)
}

test "notch_mm is a whole number from 1 to 1,000" {
  notch_mm = each("0", "-10", "1001", "2.5", "10.0", "1e30", `"10"`, "null", "[10]")
  expect refusal(`"min_gap_mm": 80`, `"min_gap_mm": 180, "notch_mm": ` + notch_mm)
    .starts_with(`"passes[2].machine.notch_mm": `)
  expect refusal(`"min_gap_mm": 80`, "\"min_gap_mm\": 180, \"notch_mm\": {each(1, 1000)}")
    == "accepted"
}

test "a limit isn't rounded as it's read, and nothing that is needed may be empty" {
  expect accepts("max_breaks_percent", "1.99") and not accepts("max_breaks_percent", "1.999")
  expect accepts("name", `"c"`) and not accepts("name", `" "`)
  expect not accepts("lengths_mm", "[]") and not accepts("share_percent", "99.99")
  expect not accepts("capacity", "2.5")

  (before, _) = roomy_mill.cut_text(`"passes"`)
  expect parse(concat([before, `"passes":[]}`])) fails json.Error { .. }
}

test "the seed and the rope have the defaults in README.md" {
  mill = parse(roomy_mill.replace(`, "unevenness_percent":2, "sample_m":2`, ""))
  expect mill.seed == 1 and mill.rope.unevenness_percent == 5 and mill.rope.sample_m == 20
}

test "a rewritten file has the new seed and setting, and all else as it was entered" {
  source = each("", "\u{feff}") + roomy_mill
  passes = [Pass { ..parse(source).passes[0], gap_mm: 75, ratio: 2.5, ropes: 3 }]
  written = rewrite(source, -7, passes)
  expect parse(written) == Mill { ..parse(source), seed: -7, passes }

  expected = roomy_mill
    .replace(`"gap_mm":90, "ratio":1, "ropes":1`, `"gap_mm":75, "ratio":2.5, "ropes":3`)
    .replace("}}]}", `}}], "seed":-7}`)
  expect written.words().list().join("") == expected.words().list().join("")
}

test "a rewritten file keeps notch_mm as it was entered" {
  notch_mm = each("1", "10")
  source = roomy_mill.replace(`"hold_mm":2`, `"notch_mm":` + notch_mm)
  written = rewrite(source, 1, [Pass { ..parse(source).passes[0], gap_mm: 70 }])
  expect written.contains("\"notch_mm\": {notch_mm}\n")
}
