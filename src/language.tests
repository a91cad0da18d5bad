const scheduled: List<Text> = keys("English/Spanish/Portuguese/Polish/Farsi/Malay/Malayalam/Éwé")

fn understood(typed: Str) -> Text? { (try guess(typed, scheduled)).text() }

test understood {
  "ENGLISH" => "english"
  "spa"     => "spanish, or perhaps portuguese"
  "po"      => "portuguese, polish, or perhaps spanish"
  "Italian" => "italian, or perhaps spanish, portuguese"
  "Malay"   => "malay"
  "mala"    => "malay, malayalam"
  "Persian" => "persian"
  "far"     => "persian"
  "éWÉ"     => "éwé"
  "ish"     => none
  "Klingon" => none
}

test "a transmission in several languages is as like as its best" {
  spanish = guess("Spanish", scheduled) else panic("it's scheduled")
  expect spanish.likeness(keys("Portuguese / Spanish")) == :same
  expect spanish.likeness(keys("English/Portuguese")) == :similar
  expect spanish.likeness(keys("English")) == :other
}

test "languages that sound alike are found by any of their names" {
  expect guess("Chinese", keys("Cantonese"))?.similar == ["cantonese"]
  for group in sound_alikes {
    for typed in group {
      heard = guess(typed, keys(group.join("/"))) else panic("{typed} is known")
      for spoken in group {
        expect heard.likeness(keys(spoken)) == if spoken == typed { :same } else { :similar }
      }
    }
  }
}

test "each name of a language finds the others" {
  for group in synonyms {
    for typed in group {
      expect group.all(spoken => guess(typed, keys(spoken))?.likeness(keys(spoken)) == :same)
    }
  }
}
