import ./fixtures { on }

fn near(typed: Str) -> Report { Report { tuning: tuning.parse(typed) } }

fn order(report: Report, transmissions: [Transmission]) -> List<Size> {
  rank(report, transmissions).map(candidate => candidate.index)
}

fn scores(report: Report, transmissions: [Transmission]) -> List<Int> {
  rank(report, transmissions).map(candidate => candidate.fit.score())
}

test "an empty report keeps everything, in order" {
  expect order(Report {}, [on(9420), on(5875), on(15_400)]) == [0, 1, 2]
  expect order(Report {}, []).is_empty()
}

test "closer frequencies come first, and those out of reach are left out" {
  channels = [on(9369), on(9370), on(9410), on(9420), on(9425), on(9470), on(9471)]
  expect order(near("9420"), channels) == [3, 4, 2, 1, 5]
  expect scores(near("9420"), channels) == [100, 98, 96, 80, 80]
  expect order(near("9410-9425"), channels) == [2, 3, 4]
}

test "the closer frequency is first even when the scores are the same" {
  expect scores(near("9"), [on(8990), on(9005)]) == [99, 99]
  expect order(near("9"), [on(8990), on(9005)]) == [1, 0]
}

test "a language keeps its own transmissions, and then those that sound like it" {
  channels = [on(9420, "Portuguese"), on(9420, "English"), on(9420, "Spanish")]
  report = Report { guess: language.guess("Spanish", schedule.languages(channels)) }
  expect order(report, channels) == [2, 0]
}
