// How a candidate's fit is put into words.
import ./beam { Aim }
import ./score { Fit }
import ./timing { Timing }

// Returns none if the report has no time and no date.
pub fn when_text(fit: Fit) -> Text? {
  if fit.is_partly_on() { "partly on" } else { fit.timing.map(timing_text) }
}

fn timing_text(timing: Timing) -> Text {
  match timing {
    :on_air => "on air"
    :starts_in(gap) => "in {gap}m"
    :ended_ago(0) => "just ended"
    :ended_ago(gap) => "{gap}m ago"
    :other_day => "wrong day"
  }
}

pub fn aim_text(aim: Aim) -> Text {
  match aim {
    :off_by(0..=30) => "toward"
    :off_by(31..=75) => "aside"
    :off_by(_) => "away"
    :all_round => "all"
  }
}

// Names each thing that cost it points.
pub fn score_explained(fit: Fit) -> Text {
  language = if fit.likeness is :similar { "a similar language" } else { "another language" }
  beam = if fit.aim is some(:off_by(angle)) { "beam {angle}° off" } else { "no direction" }
  absence =
    fit.absence.map(off => "off for {off.minutes} of {off.out_of.with_noun("minute", "minutes")}")
  costs: List<(Text, Int)> = [
    ("{fit.khz_off} kHz off", fit.frequency_penalty()),
    (language, fit.language_penalty()),
    ("off the air", fit.time_penalty()),
    (absence else "", fit.absence_penalty()),
    (beam, fit.beam_penalty()),
    ("another station", fit.station_penalty()),
  ]

  lost = costs.filter(cost => cost.1 > 0).map(((reason, points)) => "{reason} (-{points})")
  "Score {fit.score()}: {if lost.is_empty() { "nothing counts against it" } else { lost.join(", ") }}"
}
