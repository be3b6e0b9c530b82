// What the operator is told when a command fails, and the code that it exits with.
import io
import json
import system
import ./carding
import ./chart
import ./line
import ./mill { Hundredths, Percent }
import ./order
import ./planner
import ./report
import ./rope { meter }
import ./saving { NotSaved }

pub data BeyondTheYarn { cuts: Int }
pub data NoSetting { limit: Percent, least_breaks: List<Hundredths> }
pub data OutputLost { cause: io.Error }

// The sample stopped a search, and not the setting that the operator entered.
pub data Untried { stop: line.Stop }

table Exit       | code: u8 {
  cannot_be_made | 1
  bad_input      | 2
  not_written    | 3
}

// Runs a command. If it fails, this says why on standard error.
pub fn exit_code_of(
  command: fn() fails io.Error | json.Error | carding.TooManyFibers | line.Stop | Untried | BeyondTheYarn | NoSetting | planner.Refusal | NotSaved | OutputLost,
) -> u8 {
  command() catch e {
    (exit, message): (Exit, Text) = match e {
      io.Error(reason) => (:bad_input, "{reason}")
      json.Error(reason) => (:bad_input, "{reason}")
      carding.TooManyFibers(_) => (:bad_input, explain_too_many_fibers())
      line.Stop(stop) => (:bad_input, explain_stop(stop))
      Untried(untried) => (:bad_input, "a setting couldn't be tried: {explain_stop(untried.stop)}")
      BeyondTheYarn(yarn) =>
        (:bad_input, "--at is beyond the yarn, which ends at {chart.position_m(yarn.cuts)} m")
      NoSetting(found) => (:cannot_be_made, explain_no_setting(found))
      planner.Refusal(refusal) => (:cannot_be_made, explain_refusal(refusal))
      NotSaved(failure) => {
        is_taken = failure.cause.reason is :exists
        (if is_taken { :bad_input } else { :not_written }, "can't save {failure.cause}")
      }
      OutputLost(failure) => (:not_written, "output was lost: {failure.cause}")
    }

    return io.report(exit.code, "rollers: {system.unquoted_line(message)}")
  }

  0
}

fn explain_too_many_fibers() -> Text {
  "the sample has over {carding.max_fibers.with_commas()} fibers, so lower sample_m"
}

fn explain_stop(stop: line.Stop) -> Text {
  match stop {
    :too_short(pass, length, needed) => {
      // They're rounded apart, so that they never look the same.
      gets = report.meters(length - length % (meter / 10))
      needs = report.meters(needed.round_up(meter / 10))
      "pass {pass} gets {gets} of rope and needs {needs}, so raise sample_m"
    }
    :too_long(pass) =>
      "pass {pass} would deliver over {report.meters(line.max_length)}, so lower sample_m"
    :nothing_left(pass) => "pass {pass} delivers nothing: the fibers are too short or too few"
  }
}

fn explain_no_setting(found: NoSetting) -> Text {
  "no setting kept to the breakage limit of {found.limit}% on both samples. The gentlest broke {found.least_breaks[0]}% on one and {found.least_breaks[1]}% on the other"
}

fn explain_refusal(refusal: planner.Refusal) -> Text {
  match refusal {
    :out_of_reach(target, reach) => {
      is_in_a_hole = reach.lightest < F64(target) < reach.heaviest
      hole = if is_in_a_hole { ", but no whole numbers of ropes give that weight" } else { "" }
      "{report.short(target)} tex is out of the machines' reach. Their lightest yarn is {reach.lightest} tex and their heaviest is {reach.heaviest} tex{hole}"
    }
    :too_fine(fibers_across) => {
      rounded_down = (fibers_across * 10.0).floor() / 10.0
      "the yarn would be {rounded_down} fibers across, and it takes {order.least_fibers_across} to spin"
    }
    :too_many_breaks(limit, least) => "no setting tried kept to the breakage limit of {limit}% on both samples. The least was {least[0]}% on one and {least[1]}% on the other"
    :off_weight(target, tex) => "the two samples' weights disagree too much, so raise sample_m. They came to {tex[0].to_fixed(2)} and {tex[1].to_fixed(2)} tex, and both have to be within {order.tolerance_percent}% of {report.short(target)}"
  }
}
