// Every message that tells the player what has happened: the toasts, and the report's weather and
// verdict. Labels and the help are in the views that show them.
import ./readout { Readout }
import ./rules/flake { millimeters_deep }
import ./rules/verdict { Verdict, bronze, gold, silver }
import ./sim/stock { Salvage }
import ./sim/winter { Refusal }
import ./world { Outcome }

pub fn for_refusal(refusal: Refusal) -> Text {
  match refusal {
    :winter_over => "The winter is over."
    :off_the_field => "That's too near the edge of the field."
    :on_the_road => "The plough needs the road and its verges clear."
    :too_close => "That's too near another fence."
    :too_deep => "The snow is too deep there to anchor a fence."
    :none_left => "You have no fences left. Tap one to pull it up, or let the snow bury one."
    :too_few_slats(needed, in_hand) => "That fence takes {needed} slats, and you have {in_hand}."
    :nothing_to_undo => "There's nothing to undo."
    // This doesn't suggest pulling one up, which would end the chance to undo.
    :none_left_to_undo => "You have no fences left, so that one can't go back."
    :too_few_to_undo(needed, in_hand) =>
      "Putting it back takes {needed.with_noun("slat", "slats")}, and you have {in_hand}."
  }
}

pub fn for_outcome(outcome: Outcome) -> Text {
  match outcome {
    :pulled_up(salvage) => for_salvage(salvage)
    :put_back => "The fence is back."
  }
}

pub fn for_salvage(salvage: Salvage) -> Text {
  "{salvage.back.with_noun("slat", "slats")} back, {salvage.lost} lost in the snow."
}

pub fn for_weather(readout: Readout) -> Text {
  name = if readout.is_stormy { "Storm {readout.storm}" } else { "Lull" }
  "{name}: {readout.wind_speed.abs().to_fixed(0)} m/s from the {source(readout.wind_speed)}"
}

pub fn for_forecast(readout: Readout) -> Text {
  "The next storm is due from the {source(readout.forecast_speed)}."
}

fn source(speed: F32) -> Str {
  if speed >= 0 { "west" } else { "east" }
}

// What the report announces, which is nothing until there's a verdict.
pub fn for_ending(readout: Readout) -> Text {
  verdict = for_verdict(readout.verdict() else return "")
  if not readout.is_over { return verdict }
  "The winter is over. The road was open for {readout.percent_open}% of it. "
    + "{readout.trucks.with_noun("truck", "trucks")} got through. {verdict}"
}

fn for_verdict(verdict: Verdict) -> Text {
  match verdict {
    :practice => "Practice: you calmed the storms."
    :no_medal => "No medal: bronze takes {bronze}%."
    :bronze => "Bronze medal: silver takes {silver}%."
    :silver => "Silver medal: gold takes {gold}%."
    :gold => "Gold medal."
  }
}

// One decimal shows every flake, so a depth that's over the limit never reads as equal to it.
pub fn centimeters(flakes: Int) -> Text {
  "{(F64(flakes) * F64(millimeters_deep) / 10).to_fixed(1)} cm"
}

expect centimeters(100) == "50.0 cm" and centimeters(101) == "50.5 cm"

pub fn clock_time(seconds: Int) -> Text { "{seconds / 60}:{(seconds % 60).zero_pad(2)}" }

expect [600, 582, 60, 9].map(clock_time) == ["10:00", "9:42", "1:00", "0:09"]
