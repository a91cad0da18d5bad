import ./beam { Point }
import ./fixtures { airs, listening_at, on }
import ./listening_time { ListeningTime }
import ./tuning

fn near(typed: Str) -> Report { Report { tuning: tuning.parse(typed) } }

fn order(report: Report, transmissions: [Transmission]) -> List<Size> {
  rank(report, transmissions).map(candidate => candidate.index)
}

fn scores(report: Report, transmissions: [Transmission]) -> List<Int> {
  rank(report, transmissions).map(candidate => candidate.fit.score())
}

test "an empty report keeps everything, in order" {
  expect order(Report {}, [on(9420), on(5875), on(15_400)]) == [0, 1, 2]
  expect order(Report {}, []).is_empty()
}

test "closer frequencies come first, and those out of reach are left out" {
  channels = [on(9369), on(9370), on(9410), on(9420), on(9425), on(9470), on(9471)]
  expect order(near("9420"), channels) == [3, 4, 2, 1, 5]
  expect scores(near("9420"), channels) == [100, 98, 96, 80, 80]
  expect order(near("9410-9425"), channels) == [2, 3, 4]
}

test "the closer frequency is first even when the scores are the same" {
  expect scores(near("9"), [on(8990), on(9005)]) == [99, 99]
  expect order(near("9"), [on(8990), on(9005)]) == [1, 0]
}

test "a language keeps its own transmissions, and then those that sound like it" {
  channels = [on(9420, "Portuguese"), on(9420, "English"), on(9420, "Spanish")]
  report = Report { guess: language.guess("Spanish", schedule.languages(channels)) }
  expect order(report, channels) == [2, 0]
}

fn between(start: Str, end: Str, take transmission: Transmission) -> Transmission {
  Transmission { ..transmission, airtime: airs("daily", start, end) }
}

fn evening() -> ListeningTime? { listening_at("19:00", "2027-01-08") }

test "on the air at the edge of reach beats just off the air on the very frequency" {
  channels = [between("1800", "1900", on(9420)), on(9470)]
  expect order(Report { ..near("9420"), listening: evening() }, channels) == [1, 0]
}

test "a nearer miss beats a wider one, which beats the wrong day" {
  channels = [
    Transmission { ..on(9420), airtime: airs("Sat", "1800", "2000") },
    between("2030", "2100", on(9420)),
    between("1800", "1855", on(9420)),
    between("0600", "0700", on(9420)),
  ]

  expect order(Report { listening: evening() }, channels) == [2, 1, 0]
}

test "another language stays in only if it was on at the right frequency and time" {
  channels = [
    on(9420, "Greek"),
    between("1800", "1900", on(9420, "Greek")),
    between("1800", "1900", on(9420)),
  ]
  report = Report {
    ..near("9420"),
    guess: language.guess("English", ["english"]),
    listening: evening(),
  }

  expect order(report, channels) == [2, 0]
  expect order(Report { ..report, tuning: none }, channels) == [2]
  expect order(Report { ..report, listening: none }, channels) == [2]
}

fn beamed(direction: beam.Beam, take transmission: Transmission) -> Transmission {
  Transmission { ..transmission, beam: direction }
}

const due_north = Point { latitude: 40.0, longitude: 0.0 }

test "a beam toward the listener comes first, and one away from them last" {
  beams: List<beam.Beam> = [:directed(180), :all_round, :directed(60), :directed(350)]
  channels = beams.map(direction => beamed(direction, on(9420)))
  expect order(Report { listener: due_north }, channels) == [3, 1, 2, 0]
  expect order(Report {}, channels) == [0, 1, 2, 3]
}

test "each beam is judged from its own site" {
  sites = [(60.0, 0.0), (0.0, -90.0), (0.0, 0.0)]
  channels = sites.map(((latitude, longitude)) => {
    Transmission { ..on(9420), location: Point { latitude, longitude }, beam: :directed(10) }
  })

  aims = rank(Report { listener: due_north }, channels).map(found => (found.index, found.fit.aim))
  expect aims == [(2, some(:off_by(10))), (1, some(:off_by(40))), (0, some(:off_by(170)))]
}

test "an aerial with no direction costs 6 points, once the listener's place is known" {
  expect scores(Report { listener: due_north }, [on(9420)]) == [94]
  expect scores(Report {}, [on(9420)]) == [100]
}

test "the worst fit that's on the air beats the best that's off it" {
  channels = [
    beamed(:directed(0), between("1800", "1900", on(9420))),
    beamed(:directed(180), on(9470)),
  ]
  report = Report { ..near("9420"), listening: evening(), listener: due_north }
  expect order(report, channels) == [1, 0] and scores(report, channels) == [65, 64]
}

test "the worst fit that's on for a minute of a range beats the best that just missed it" {
  channels = [
    beamed(:directed(0), between("1800", "1900", on(9420))),
    beamed(:directed(180), between("1800", "1901", on(9470))),
  ]

  listening = listening_at("1900-2000", "2027-01-08")
  report = Report { ..near("9420"), listening, listener: due_north }
  expect order(report, channels) == [1, 0] and scores(report, channels) == [55, 54]
}

fn rival(take transmission: Transmission) -> Transmission {
  Transmission { ..transmission, station: "Carpathia" }
}

fn just_ended(take transmission: Transmission) -> Transmission {
  beamed(:directed(0), between("1800", "1900", transmission))
}

// Returns each one's index and score, for a letter in Spanish to Meridian.
fn for_meridian(channels: [Transmission]) -> List<(Size, Int)> {
  guess = language.guess("Spanish", schedule.languages(channels))
  report = Report { ..near("9420"), guess, listening: evening(), listener: due_north }
  rank(report, channels, ["Meridian"]).map(found => (found.index, found.fit.score()))
}

test "ours that were off the air keep their scores, and come just after the last that was on" {
  channels = [
    just_ended(on(9425, "Spanish")),
    just_ended(on(9420, "Spanish")),
    rival(beamed(:directed(180), on(9470, "Spanish"))),
    rival(beamed(:directed(180), on(9460, "Spanish"))),
    rival(just_ended(on(9420, "Spanish"))),
  ]

  expect for_meridian(channels) == [(3, 54), (2, 50), (1, 64), (0, 62), (4, 49)]
}

test "ours that was off the air is only kept below those whose language fits as well" {
  channels = [
    just_ended(on(9420, "Spanish")),
    just_ended(on(9420, "Portuguese")),
    rival(beamed(:directed(180), on(9470, "Spanish"))),
    rival(beamed(:directed(180), on(9470, "Portuguese"))),
    rival(on(9420, "Greek")),
  ]

  expect for_meridian(channels) == [(2, 50), (0, 64), (3, 40), (1, 54), (4, 29)]
  expect for_meridian(channels[..3]) == [(2, 50), (0, 64), (1, 54)]
}

test "a tie doesn't put ours that was off the air first, or move it further than it must" {
  channels = [
    just_ended(on(9420, "Spanish")),
    rival(beamed(:directed(180), on(9435, "Spanish"))),
    rival(beamed(:directed(30), on(9435, "Portuguese"))),
  ]

  expect for_meridian(channels) == [(1, 64), (0, 64), (2, 64)]
}
