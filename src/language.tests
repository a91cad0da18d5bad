const scheduled: List<Text> = keys("English/Spanish/Portuguese/Polish/Farsi/Malay/Malayalam/Éwé")

fn understood(typed: Str) -> Text? { (try guess(typed, scheduled)).text() }

test understood {
  "ENGLISH" => "english"
  "spa"     => "spanish, or perhaps portuguese"
  "po"      => "portuguese, polish, or perhaps spanish"
  "Italian" => "italian, or perhaps spanish, portuguese"
  "Malay"   => "malay"
  "mala"    => "malay, malayalam"
  "Persian" => "persian"
  "far"     => "persian"
  "éWÉ"     => "éwé"
  "Klingon" => none
}

test "a transmission in several languages is as like as its best" {
  spanish = guess("Spanish", scheduled) else panic("it's scheduled")
  expect spanish.likeness(keys("Portuguese / Spanish")) == :same
  expect spanish.likeness(keys("English/Portuguese")) == :similar
  expect spanish.likeness(keys("English")) == :other
}
