test aim_text {
  :off_by(0)   => "toward"
  :off_by(30)  => "toward"
  :off_by(31)  => "aside"
  :off_by(75)  => "aside"
  :off_by(76)  => "away"
  :off_by(180) => "away"
  :all_round   => "all"
}

test timing_text {
  :on_air        => "on air"
  :starts_in(1)  => "in 1m"
  :ended_ago(0)  => "just ended"
  :ended_ago(90) => "90m ago"
  :other_day     => "wrong day"
}

const perfect = Fit { khz_off: 0, reach: 50, likeness: :same, timing: :on_air, aim: :off_by(5) }

test "a score's explanation names each thing that cost points, and nothing else" {
  expect score_explained(perfect) == "Score 100: nothing counts against it"
  expect score_explained(Fit { ..perfect, likeness: :other, aim: :all_round })
    == "Score 44: another language (-50), no direction (-6)"
  poor = Fit {
    khz_off: 25,
    reach: 50,
    likeness: :similar,
    timing: :ended_ago(30),
    aim: :off_by(60),
  }

  expect score_explained(poor)
    == "Score 32: 25 kHz off (-10), a similar language (-10), off the air (-38), beam 60° off (-10)"
}

test "a range's points are explained, whether it was off for some of it or all" {
  partly = Fit { ..perfect, absence: timing.Absence { minutes: 3, out_of: 33 } }
  expect score_explained(partly) == "Score 99: off for 3 of 33 minutes (-1)"
  ended = Fit {
    ..perfect,
    timing: :ended_ago(30),
    absence: timing.Absence { minutes: 30, out_of: 30 },
  }

  expect score_explained(ended) == "Score 52: off the air (-38), off for 30 of 30 minutes (-10)"
}

test "another station is explained last, and can take a score below zero" {
  expect score_explained(Fit { ..perfect, is_another_station: true })
    == "Score 85: another station (-15)"
  worst = Fit {
    khz_off: 50,
    reach: 50,
    likeness: :similar,
    timing: :other_day,
    absence: timing.Absence { minutes: 30, out_of: 30 },
    aim: :off_by(180),
    is_another_station: true,
  }

  expect score_explained(worst).starts_with("Score -15: ")
  expect score_explained(worst).ends_with("beam 180° off (-15), another station (-15)")
}
