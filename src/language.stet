// The language that a listener thinks they heard, and the ones that they may have mistaken for it.
import unicode

// The names in one group are the same language.
const synonyms: List<List<Text>> = groups([
  "bengali bangla",
  "mandarin chinese",
  "persian farsi",
  "swahili kiswahili",
  "tagalog filipino",
])

// Someone who doesn't speak them could take one for another in its group, through fading and noise.
const sound_alikes: List<List<Text>> = groups([
  "amharic tigrinya",
  "bengali assamese",
  "czech slovak polish",
  "danish norwegian swedish",
  "finnish estonian",
  "german dutch afrikaans",
  "hindi urdu punjabi nepali",
  "indonesian malay",
  "mandarin cantonese hakka",
  "persian dari tajik pashto",
  "russian ukrainian belarusian bulgarian",
  "serbian croatian bosnian macedonian",
  "spanish portuguese italian",
  "tamil malayalam telugu kannada",
  "thai lao",
  "turkish azerbaijani turkmen",
])

fn groups(lines: [Str]) -> List<List<Text>> {
  lines.map(line => line.words().map(word => "{word}"))
}

pub type Likeness = same | similar | other

// Its names are keys, as `keys` gives them.
pub data Guess { same: List<Text>, similar: List<Text> }

const between_names = ascii_set("/,;&+")
const between_words = ascii_set(" ()-")

// "Spanish/English" is two names.
fn names_in(languages: Str) -> List<Text> {
  languages.split_in(between_names).map(unicode.name_key).filter(name => not name.is_empty())
}

// Returns the form in which a schedule's languages are compared. Each word of a name is a key too,
// so that "Portuguese (Brazil)" is Portuguese.
pub fn keys(languages: Str) -> List<Text> {
  var found = List<Text>()
  for name in names_in(languages) {
    _ = found.push_unique(usual_name(name))
    for word in name.split_in(between_words) {
      if not word.is_empty() { _ = found.push_unique(usual_name(word)) }
    }
  }

  found
}

fn usual_name(key: Str) -> Text {
  if synonyms.first_where(group => group.any(name => name == key)) is some(group) {
    group[0]
  } else {
    key
  }
}

// A whole name means that language alone, so Malay isn't Malayalam. Anything else means each
// language that begins with it. Returns none if any name that was typed has no such language.
pub fn guess(typed: Str, scheduled: [Text]) -> Guess? {
  known = scheduled + synonyms.join([]) + sound_alikes.join([])
  var same = Set<Text>()
  for start in names_in(typed) {
    is_whole = known.has(start)
    meant = known.filter(name => if is_whole { name == start } else { name.starts_with(start) })
    if meant.is_empty() { return none }
    same.extend(meant.map(name => usual_name(name)))
  }

  if same.is_empty() { return none }

  // Each word that was typed counts as similar, so a dialect keeps its language in the list.
  words = keys(typed)
  related = sound_alikes.filter(group => group.any(name => same.has(name) or words.has(name)))
  alike = Set.of(words + related.join([])).keys()
  Guess {
    same: same.keys(),
    similar: alike.filter(name => scheduled.has(name) and not same.has(name)),
  }
}

pub fn Guess.likeness(self, languages: [Text]) -> Likeness {
  if languages.any(key => @same.has(key)) { return :same }
  if languages.any(key => @similar.has(key)) { :similar } else { :other }
}

pub fn Guess.text(self) -> Text {
  if @similar.is_empty() {
    @same.join(", ")
  } else {
    "{@same.join(", ")}, or perhaps {@similar.join(", ")}"
  }
}
