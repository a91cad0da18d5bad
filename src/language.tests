const scheduled: List<Text> = keys("English/Spanish/Portuguese/Polish/Farsi/Malay/Malayalam/Éwé")

fn understood(typed: Str) -> Text? { (try guess(typed, scheduled)).text() }

test understood {
  "ENGLISH" => "english"
  "spa"     => "spanish, or perhaps portuguese"
  "po"      => "portuguese, polish, or perhaps spanish"
  "Italian" => "italian, or perhaps spanish, portuguese"
  "Malay"   => "malay"
  "mala"    => "malay, malayalam"
  "Persian" => "persian"
  "far"     => "persian"
  "éWÉ"     => "éwé"
  "ish"     => none
  "Klingon" => none
}

test "a name of two words may be cut short, or found by a word that isn't Chinese" {
  (typed, meant) = each(
    ("Bahasa", "indonesian, malay"),
    ("Bahasa I", "indonesian, or perhaps malay"),
    ("Melayu", "malay"),
    ("Chin", "mandarin"),
    ("Chinese (", "cantonese, hakka, mandarin"),
    ("Chinese (Can", "cantonese"),
    ("Hakka Ch", "hakka"),
  )

  expect understood(typed) == meant
  expect understood(each("Bahasa Sunda", "Chinese (Wu)", "(", "-")) is none
}

test "any other name with Chinese in it is found by each of its words" {
  expect keys("Chinese (Hokkien)") == ["chinese (hokkien)", "mandarin", "hokkien"]
  expect keys("Hakka Chinese (Taiwan)") == ["hakka chinese (taiwan)", "hakka", "mandarin", "taiwan"]
}

test "a transmission in several languages is as like as its best" {
  spanish = guess("Spanish", scheduled) else panic("it's scheduled")
  expect spanish.likeness(keys("Portuguese / Spanish")) == :same
  expect spanish.likeness(keys("English/Portuguese")) == :similar
  expect spanish.likeness(keys("English")) == :other
}

test "languages that sound alike are found by any of their names" {
  expect guess("Chinese", keys("Cantonese"))?.similar == ["cantonese"]
  for group in sound_alikes {
    for typed in group {
      heard = guess(typed, keys(group.join("/"))) else panic("{typed} is known")
      for spoken in group {
        expect heard.likeness(keys(spoken)) == if spoken == typed { :same } else { :similar }
      }
    }
  }
}

test "each name of a language finds the others" {
  for name, usual in usual_names {
    for (typed, spoken) in [(name, name), (name, usual), (usual, name), (usual, usual)] {
      expect guess(typed, keys(spoken))?.likeness(keys(spoken)) == :same
    }
  }
}

fn likeness_of(typed: Str, cell: Str) -> Likeness? {
  known = keys("{cell}/Greek/Hausa/Spanish/Persian")
  guess(typed, known)?.likeness(keys(cell))
}

// Each * is the name of a language.
const dialects: [Str; 5] = ["* (Northern)", "Northern *", "Northern-*", "*, Northern", "Ewe (*)"]
const lists: [Str; 7] = ["*/Ewe", "Ewe / *", "*, Ewe", "Ewe;*", "* & Ewe", "Ewe+*", "Ewe and *"]

test "a cell is found by each language that it names, at each letter, and not by another" {
  name = each("Hausa", "Spanish", "Farsi", "Bahasa Indonesia", "Bahasa Melayu", "Hakka Chinese")
  cell = each(dialects[..] + lists[..]).replace("*", name)
  for letters in 1..=name.size { expect likeness_of(name[..letters], cell) == :same }
  expect likeness_of(cell, cell) == :same
  expect likeness_of("Greek", cell) == :other
}

test "typing a dialect keeps its language in the list" {
  name = each("Hausa", "Spanish", "Farsi", "Bahasa Melayu")
  dialect = each(dialects).replace("*", name)
  expect guess(dialect, keys("{dialect}/{name}"))?.likeness(keys(name)) is some(:same | :similar)
}

test "several languages mean any of them, and each has to be known" {
  expect understood("English / Polish/") == "english, polish"
  expect understood(each("English/Klingon", "/")) is none
}
