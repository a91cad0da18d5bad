import sim
import ./fixtures { airs, language_names, minute, on }
import ./spelling

const late_show = Transmission { ..on(5875), airtime: airs("Fri", "2330", "0030") }
const friday = Span { from: minute("2027-01-08 23:30"), to: minute("2027-01-09 00:30") }

test "the same program is listed, simultaneous frequencies first" {
  others = [
    late_show,
    Transmission { ..on(6195), airtime: airs("Fri", "0000", "0030") },
    Transmission { ..on(7325), airtime: airs("Sat", "0000", "0030") },
    Transmission { ..late_show, khz: 9410, station: "MERIDIAN", program: "news" },
    on(9915),
  ]

  expect outlets(late_show, friday, others) == [
    Outlet { index: 3, slot: :same_time },
    Outlet { index: 4, slot: :same_time },
    Outlet { index: 2, slot: :overlapping },
    Outlet { index: 1, slot: :other_time },
  ]
}

test "another station, program, language or season isn't" {
  others = [
    Transmission { ..on(9410), station: "Carpathia" },
    Transmission { ..on(9410), program: "Sport" },
    on(9410, "French"),
    Transmission { ..on(9410), airtime: airs("Fri", "2330", "0030", "A27") },
  ]

  expect outlets(late_show, friday, others).is_empty()
}

test "repeats are those of the season in which the airing starts, though it ends in the next" {
  last_night = Transmission { ..on(5875), airtime: airs("Sat", "2330", "0030", "B26") }
  airing = Span { from: minute("2027-03-27 23:30"), to: minute("2027-03-28 00:30") }
  others = [
    Transmission { ..on(6195), airtime: airs("Mon", "1200", "1300", "B26") },
    Transmission { ..on(7325), airtime: airs("Mon", "1200", "1300", "A27") },
    Transmission { ..on(9410), airtime: airs("Sun", "0000", "0100", "A27") },
  ]

  expect outlets(last_night, airing, others)
    == [Outlet { index: 2, slot: :overlapping }, Outlet { index: 0, slot: :other_time }]
}

// The opened row has dates of its own, which don't decide where its season ends.
fn listed_as(start: Str, dates: Str) -> Slot? {
  opened = Transmission {
    ..on(5875),
    airtime: airs("Fri", "2330", "0030", "2027-01-08..2027-01-08"),
  }

  other = Transmission { ..on(9410), airtime: airs("daily", start, "1300", dates) }
  outlets(opened, friday, [other]).first()?.slot
}

test listed_as {
  "1200", "2027-01-01..2027-01-07" => none
  "1200", "2027-01-08..2027-01-08" => :other_time
  "0000", "2027-01-09..2027-01-09" => :overlapping
  "1200", "2027-01-09..2027-01-09" => :later_in_season
  "1200", "2027-03-27..2027-12-31" => :later_in_season
  "1200", "2027-03-28..2027-12-31" => none
}

test "those that begin later come last, earliest first, and never on the opened frequency" {
  others = [
    (5875, "2027-01-10..2027-03-27"),
    (6195, "2027-02-01..2027-02-28"),
    (7325, "2027-01-20..2027-03-27"),
    (9410, "2027-01-20..2027-01-20"),
    (9740, "2027-01-08..2027-01-31"),
    (9915, "B26"),
  ].map(((khz, dates)) => Transmission { ..on(khz), airtime: airs("daily", "1200", "1300", dates) })

  expect outlets(late_show, friday, others).map(outlet => others[outlet.index].khz)
    == [9740, 9915, 7325, 9410, 6195]
}

test "a frequency carries the whole airing only if it misses no minute" {
  season_end = season.last_day_of(day_of(friday.from))
  expect slot_of(airs("Fri", "2330", "0030"), friday, season_end) == :same_time
  expect slot_of(airs("Fri Sat", "0000", "2400"), friday, season_end) == :same_time
  expect slot_of(airs("Fri", "2331", "0030"), friday, season_end) == :overlapping
  expect slot_of(airs("Fri", "2300", "0029"), friday, season_end) == :overlapping
  expect slot_of(airs("Fri", "2300", "2331"), friday, season_end) == :overlapping
  expect slot_of(airs("Fri", "2300", "2330"), friday, season_end) == :other_time
}

test "the same languages are the same program in any order, and some of them aren't" {
  expect is_same_program(on(5875, "Spanish/English"), on(9410, "english / spanish"))
  expect not is_same_program(on(5875, "Spanish/English"), on(9410, "Spanish"))
}

test "a program is the same under each name of its language, and under no other's" {
  for (name, usual) in language_names() {
    for (other, other_usual) in language_names() {
      expect is_same_program(on(5875, name), on(9410, other)) == (usual == other_usual)
    }
  }
}

// Each has its spellings, with a slash between them. The last of i's is İ in lower case.
table Letter | spellings: Str {
  i          | "i/I/İ/ı/I\u{307}/i\u{307}"
  accented_i | "î/Î/i\u{302}/ı\u{302}"
  u          | "u/U"
  accented_u | "ü/Ü/u\u{308}"
  z          | "z/Z"
  dotted_z   | "ż/Ż/z\u{307}"
  space      | " /  /\t/\n/\u{a0}/\u{202f}/\u{3000}"
}

type Name = List<Letter> where it.size <= 6

fn spelled(name: [Letter]) -> Text {
  name
    .map(letter => {
      spellings = letter.spellings.split('/').list()
      "{spellings[Sim.below(spellings.size)]}"
    })
    .join("")
}

fn words_of(name: [Letter]) -> List<Text> {
  name
    .split_where(letter => letter is :space)
    .filter(word => not word.is_empty())
    .map(word => "{word}")
}

fn expect_match_by_words(name: [Letter], other: [Letter]) {
  is_same = words_of(name) == words_of(other)
  (first, second) = (spelled(name), spelled(other))
  theirs = Transmission { ..on(9410), station: second }
  expect spelling.of_station(first, [theirs]).has(second) == is_same
  expect is_same_program(Transmission { ..on(5875), station: first }, theirs) == is_same
  expect is_same_program(
    Transmission { ..on(5875), program: first },
    Transmission { ..on(9410), program: second },
  ) == is_same
}

test "two names are one station or program just when their words have the same letters" (
  name: Name,
) {
  expect_match_by_words(name, name)
  for at in 0..name.size {
    expect_match_by_words(name, name[..at] + name[at + 1..])
    for letter in Letter.all {
      expect_match_by_words(name, name[..at] + [letter] + name[at + 1..])
    }
  }
}

test "neighbors are within three channels, and on the air in the window" {
  band = [
    on(5855),
    on(5860),
    late_show,
    on(5875),
    Transmission { ..on(5880), airtime: airs("Sat", "2330", "0030") },
    Transmission { ..on(5885), airtime: airs("Sat", "0029", "0100") },
    on(5890),
    on(5891),
  ]

  expect neighbors(2, friday, band) == [1, 3, 5, 6]
}
