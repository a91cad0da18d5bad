import ./airtime { clock_text }

fn read_as(typed: Str) -> Text? {
  match try parse(typed) {
    :exact(clock) => "just {clock_text(clock.hour * 60 + clock.minute)}"
    :rough(rough) => rough.starts.map(start => clock_text(start)).join(" or ")
  }
}

test read_as {
  "8:45"   => "0845 or 2045"
  "8.45"   => "0845 or 2045"
  "8"      => "0800 or 2000"
  "1"      => "0100 or 1300"
  "10:30"  => "1030 or 2230"
  "12"     => "0000 or 1200"
  "12:59"  => "0059 or 1259"
  "08:45"  => "just 0845"
  "08"     => "just 0800"
  "0:45"   => "just 0045"
  "1030"   => "just 1030"
  "1230"   => "just 1230"
  "13"     => "just 1300"
  "13:00"  => "just 1300"
  "8:45am" => "just 0845"
  "12 PM"  => "just 1200"
  "845"    => none
  "2400"   => none
}
