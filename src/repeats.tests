import ./fixtures { header, schedule_of }

// Loads a row, then one with this in one of its columns, and then both again. Returns how many
// stay.
fn kept_with(column: Str, text: Str) -> Int {
  first = "5885,2300,2400,Sat Sun,B26,Gulf,Mundo DX,Spanish/English,Tema,5.6N 0E,0"
  var cells = first.split(',').map(cell => "{cell}")
  at = header.split(',').list().find(column) else panic("there's no such column")
  cells[at] = text
  changed = cells.join(",")
  without_repeats(schedule.parse(schedule_of([first, changed, first, changed]))).size
}

test kept_with {
  "khz", "05885"                     => 1
  "khz", "5886"                      => 2
  "start", "23:00"                   => 1
  "start", "2301"                    => 2
  "end", "0000"                      => 1
  "end", "0001"                      => 2
  "days", "Sat-Sun"                  => 1
  "days", "Sat"                      => 2
  "season", "b26"                    => 1
  "season", "A27"                    => 2
  "season", "2026-10-25..2027-03-27" => 2
  "station", " Gulf "                => 1
  "station", "GULF"                  => 2
  "program", "Mundo dx"              => 2
  "program", "Mundo  DX"             => 2
  "program", "Mundo\u{a0}DX"         => 2
  "language", "spanish/English"      => 2
  "language", "English/Spanish"      => 2
  "site", "tema"                     => 2
  "location", "5.60 0"               => 1
  "location", "5.6°N 0W"             => 1
  "location", "5.61N 0E"             => 2
  "location", "5.6N 0.01E"           => 2
  "beam", "360"                      => 1
  "beam", "1"                        => 2
  "beam", "ND"                       => 2
}
