// The language that a listener thinks they heard, and the ones that they may have mistaken for it.
import unicode

// The names in one group are the same language.
const synonyms: List<List<Text>> = groups([
  "bengali bangla",
  "mandarin chinese",
  "persian farsi",
  "swahili kiswahili",
  "tagalog filipino",
])

// Someone who doesn't speak them could take one for another in its group, through fading and noise.
const sound_alikes: List<List<Text>> = groups([
  "amharic tigrinya",
  "bengali assamese",
  "czech slovak polish",
  "danish norwegian swedish",
  "finnish estonian",
  "german dutch afrikaans",
  "hindi urdu punjabi nepali",
  "indonesian malay",
  "mandarin cantonese hakka",
  "persian dari tajik pashto",
  "russian ukrainian belarusian bulgarian",
  "serbian croatian bosnian macedonian",
  "spanish portuguese italian",
  "tamil malayalam telugu kannada",
  "thai lao",
  "turkish azerbaijani turkmen",
])

fn groups(lines: [Str]) -> List<List<Text>> {
  lines.map(line => line.words().map(word => "{word}"))
}

pub type Likeness = same | similar | other

// Its names are keys, as `keys` gives them.
pub data Guess { same: List<Text>, similar: List<Text> }

// Returns the form in which a schedule's languages are compared. "Spanish/English" is two of them.
pub fn keys(languages: Str) -> List<Text> {
  languages.split('/')
    .map(name => usual_name(unicode.name_key(name)))
    .filter(key => not key.is_empty())
}

fn usual_name(key: Str) -> Text {
  if synonyms.first_where(group => group.any(name => name == key)) is some(group) {
    group[0]
  } else {
    key
  }
}

// A whole name means that language alone, so Malay isn't Malayalam. Anything else means each
// language that begins with it. Returns none if there's no such language.
pub fn guess(typed: Str, scheduled: [Text]) -> Guess? {
  key = unicode.name_key(typed)
  known = scheduled + synonyms.join([]) + sound_alikes.join([])
  meant = if known.has(key) {
    known.filter(name => name == key)
  } else {
    known.filter(name => name.starts_with(key))
  }

  if meant.is_empty() { return none }

  same = Set.of(meant.map(name => usual_name(name))).keys()
  alike = sound_alikes.filter(group => group.any(name => same.has(name))).join([])
  Guess { same, similar: alike.filter(name => scheduled.has(name) and not same.has(name)) }
}

pub fn Guess.likeness(self, languages: [Text]) -> Likeness {
  if languages.any(key => @same.has(key)) { return :same }
  if languages.any(key => @similar.has(key)) { :similar } else { :other }
}

pub fn Guess.text(self) -> Text {
  if @similar.is_empty() {
    @same.join(", ")
  } else {
    "{@same.join(", ")}, or perhaps {@similar.join(", ")}"
  }
}
