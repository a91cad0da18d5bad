// A plain model of a schedule, which writes out every minute that's on the air.
import time { Date }
import ./clock_model { Clocks, hours_and_minutes }

pub type Days = mon | tue | wed | thu | fri | sat | sun | daily
pub type Spoken = spanish | portuguese | english
pub type Channel = Int where 0 <= it <= 14
type HalfHour = Int where 0 <= it < 48
type Degrees = Int where 0 <= it < 360

pub data Row {
  channel: Channel,
  start: HalfHour,
  end: HalfHour,
  days: Days,
  spoken: Spoken,
  beam: Degrees,
  is_ours: Bool,
}

pub type Rows = List<Row> where it.size <= 8

// The season's ten days begin on `first_day`. Every site is due south of the listener.
pub data World { first_day: Int, site: Text, clocks: Clocks }

// Each row's station is its position.
pub fn schedule_text(rows: [Row], world: World) -> Text {
  season = "{Date.from_day_number(world.first_day)}..{Date.from_day_number(world.first_day + 9)}"
  var text = "station,khz,start,end,days,language,beam,season,program,site,location\n"
  for at, row in rows {
    text.add(
      "{at},{9400 + row.channel * 5},{hours_and_minutes(row.start * 30)},{hours_and_minutes(row.end * 30)},"
    )
    text.add("{row.days.name},{row.spoken.name},{row.beam},{season},News,Site,{world.site}\n")
  }

  text
}

pub fn minutes_on(row: Row, world: World) -> Set<Int> {
  var minutes = Set<Int>()
  for day in world.first_day..=world.first_day + 9 {
    if row.days != :daily and Date.from_day_number(day).weekday() != Int(row.days) + 1 { continue }
    var at = day * 1440 + row.start * 30
    loop {
      _ = minutes.add(at)
      at += 1
      if at % 1440 == row.end * 30 { break }
    }
  }

  minutes
}
