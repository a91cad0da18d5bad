import ./fixtures { schedule_of }
import ./keys { enter, left, right }
import ./screens { letter, screen_after, undated }

fn cells(runs: [(Str, Size)]) -> Text { runs.map(((mark, count)) => mark.repeat(count)).join("") }

test "with no date, the timeline is around the time at which it was on" {
  expect screen_after("{undated}{enter}").shows("from Fri 1 Jan 2200 UTC")
  expect screen_after("{undated}{enter}").bar("5875 Radio")
    == cells([("·", 18), ("■", 9), ("█", 1), ("■", 2), ("·", 18)])
}

test "the timeline runs across midnight, and marks the listener's time" {
  keys = "{letter}{enter}"
  expect screen_after(keys).shows("from Fri 8 Jan 2200 UTC")
  expect screen_after(keys).shows("╷2200       ╷2300       ╷0000       ╷0100")
  expect screen_after(keys).bar("5875 Radio")
    == cells([("·", 18), ("■", 9), ("█", 1), ("■", 2), ("·", 18)])

  // These start on Saturdays and Sundays, and at midnight on weekdays.
  expect screen_after(keys).bar("5885 Gulf") == "" and screen_after(keys).shows("Nothing else")
}

test "the timeline marks a range's minutes, and both times of an hour, but not a part of the day" {
  range = "5875\tEnglish\t7-8pm\tFriday\tNew York{enter}"
  expect screen_after(range).shows("from Fri 1 Jan 2200 UTC")
  expect screen_after(range).bar("5875 Radio")
    == cells([("·", 18), ("■", 6), ("█", 6), ("│", 6), ("·", 12)])

  hour = "9440\tHausa\t8:45\t5 Jan\tKano{enter}"
  expect screen_after(hour).bar("9440 Radio").contains("█")
  expect screen_after(hour + left.repeat(12)).bar("9440 Radio")
    == cells([("·", 21), ("│", 1), ("·", 26)])

  evening = "9440\tHausa\tevening\t\tKano{enter}"
  expect screen_after(evening).shows("from Thu 7 Jan 1800 UTC")
  expect screen_after(evening).bar("9440 Radio") == cells([("·", 18), ("■", 6), ("·", 24)])
}

test "Left and Right move the timeline, and its neighbors change with it" {
  keys = "9410\tEnglish\t19:10\t8 Jan 2027{enter}"
  expect screen_after(keys).bar("9425 Radio")
    == cells([("·", 12), ("■", 6), ("·", 8), ("│", 1), ("·", 21)])
  expect screen_after("{keys}{right}").bar("9425 Radio").starts_with(cells([("■", 6), ("·", 8)]))
  expect screen_after("{keys}{right}{right}").bar("9425 Radio") == ""
  expect screen_after("{keys}{right}{left}").text() == screen_after(keys).text()
}

test "on the timeline, the opened transmission is green, and others on its channel are red" {
  keys = "9410\tEnglish\t19:40\t10 Jan 2027{enter}"
  expect screen_after(keys).style_of("9410 Radio Meridian").color == :green
  earlier = keys + left.repeat(7)
  expect screen_after(earlier).style_of("9410 Formosa").color == :red
  expect screen_after(keys).style_of("9405 Radio Carpathia").color == :usual
}

test "the listener's mark is for their very minute, though its cell is wider" {
  file = schedule_of(["9410,1800,1902,daily,B26,Meridian,News,English,Kranji,0 0,ND"])
  (typed, mark) =
    each(("19:01", "■█·"), ("19:02", "■│·"), ("1901-1904", "■█·"), ("1902-1904", "■│·"))
  expect screen_after("\t\t{typed}{enter}", files: [file]).shows(mark)
}

test "the timeline marks both times of an hour that was skipped, and which was on the air" {
  keys = "6195\t\t02:30\t28 Mar 2027\tBerlin{enter}"
  expect screen_after(keys).bar("6195 Radio")
    == cells([("■", 18), ("█", 1), ("■", 5), ("·", 6), ("│", 1), ("·", 17)])
}

test "a wider screen has more cells in each hour" {
  (width, outside, before, after) = each((60, 9, 4, 1), (120, 30, 15, 4), (160, 45, 22, 7))
  expect screen_after("{letter}{enter}", (width, 24)).bar("5875 Radio")
    == cells([("·", outside), ("■", before), ("█", 1), ("■", after), ("·", outside)])
}
