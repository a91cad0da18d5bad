// The language that a listener thinks they heard, and the ones that they may have mistaken for it.
import unicode

// The names in one group are the same language.
const synonyms: List<List<Text>> = groups([
  "bengali bangla",
  "mandarin chinese",
  "persian farsi",
  "swahili kiswahili",
  "tagalog filipino",
])

// Two words that are simply one language, whatever each means alone.
type LongName { first: Text, second: Text, language: Text }

const long_names: List<LongName> = [
  LongName { first: "bahasa", second: "indonesia", language: "indonesian" },
  LongName { first: "bahasa", second: "melayu", language: "malay" },
  LongName { first: "bahasa", second: "malaysia", language: "malay" },
  LongName { first: "chinese", second: "cantonese", language: "cantonese" },
  LongName { first: "cantonese", second: "chinese", language: "cantonese" },
  LongName { first: "chinese", second: "hakka", language: "hakka" },
  LongName { first: "hakka", second: "chinese", language: "hakka" },
  LongName { first: "chinese", second: "mandarin", language: "mandarin" },
  LongName { first: "mandarin", second: "chinese", language: "mandarin" },
]

// Someone who doesn't speak them could take one for another in its group, through fading and noise.
const sound_alikes: List<List<Text>> = groups([
  "amharic tigrinya",
  "bengali assamese",
  "czech slovak polish",
  "danish norwegian swedish",
  "finnish estonian",
  "german dutch afrikaans",
  "hindi urdu punjabi nepali",
  "indonesian malay",
  "mandarin cantonese hakka",
  "persian dari tajik pashto",
  "russian ukrainian belarusian bulgarian",
  "serbian croatian bosnian macedonian",
  "spanish portuguese italian",
  "tamil malayalam telugu kannada",
  "thai lao",
  "turkish azerbaijani turkmen",
])

fn groups(lines: [Str]) -> List<List<Text>> {
  lines.map(line => line.words().map(word => "{word}"))
}

pub type Likeness = same | similar | other

// Its names are keys, as `keys` gives them.
pub data Guess { same: List<Text>, similar: List<Text> }

const between_names = ascii_set("/,;&+")

// "Spanish/English" is two names. A long name is given as its language.
fn names_in(languages: Str) -> List<Text> {
  languages.split_in(between_names)
    .map(name => shortened(unicode.name_key(name)))
    .filter(name => not name.is_empty())
}

fn shortened(name: Str) -> Text {
  [first, second] = words_in(name) else return name
  language_named(first, second) else name
}

fn language_named(first: Str, second: Str) -> Text? {
  long_names.first_where(long => long.first == first and long.second == second)?.language
}

fn is_between_words(char: Char) -> Bool { char.is_space() or char is '(' | ')' | '-' }

fn words_in(name: Str) -> List<Str> {
  unicode.split_where(name, is_between_words).filter(word => not word.is_empty())
}

// Returns the form in which a schedule's languages are compared. Each word of a name is a key too,
// so that "Portuguese (Brazil)" is Portuguese, and so is the language of a long name within it.
pub fn keys(languages: Str) -> List<Text> {
  var found = List<Text>()
  for name in names_in(languages) {
    _ = found.push_unique(usual_name(name))
    words = words_in(name)
    for at, word in words {
      _ = found.push_unique(usual_name(word))
      if at > 0 and language_named(words[at - 1], word) is some(language) {
        _ = found.push_unique(language)
      }
    }
  }

  found
}

fn usual_name(key: Str) -> Text {
  if synonyms.first_where(group => group.any(name => name == key)) is some(group) {
    group[0]
  } else {
    key
  }
}

// A whole name means that language alone, so Malay isn't Malayalam. Anything else means each
// language that begins with it. Returns none if any name that was typed has no such language.
pub fn guess(typed: Str, scheduled: [Text]) -> Guess? {
  known = scheduled + synonyms.join([]) + sound_alikes.join([])
  var same = Set<Text>()
  for start in names_in(typed) {
    is_whole = known.has(start)
    meant = known.filter(name => is_meant(name, start, is_whole))
      + long_names.filter(long => long.is_meant(start, is_whole)).map(long => long.language)
    if meant.is_empty() { return none }
    same.extend(meant.map(name => usual_name(name)))
  }

  if same.is_empty() { return none }

  // Each word that was typed counts as similar, so a dialect keeps its language in the list.
  words = keys(typed)
  related = sound_alikes.filter(group => group.any(name => same.has(name) or words.has(name)))
  alike = Set.of(words + related.join([])).keys()
  Guess {
    same: same.keys(),
    similar: alike.filter(name => scheduled.has(name) and not same.has(name)),
  }
}

fn is_meant(name: Str, start: Str, is_whole: Bool) -> Bool {
  if is_whole { name == start } else { name.starts_with(start) }
}

// Like any other, it may be cut short or found by one of its words. But Chinese alone is Mandarin.
fn LongName.is_meant(self, start: Str, is_whole: Bool) -> Bool {
  if start.strip_prefix(@first) is some(rest) and not rest.is_empty() {
    return is_meant(@second, unicode.trim_where(rest, is_between_words), is_whole)
  }

  [@first, @second].any(word => word != "chinese" and is_meant(word, start, is_whole))
}

pub fn Guess.likeness(self, languages: [Text]) -> Likeness {
  if languages.any(key => @same.has(key)) { return :same }
  if languages.any(key => @similar.has(key)) { :similar } else { :other }
}

pub fn Guess.text(self) -> Text {
  if @similar.is_empty() {
    @same.join(", ")
  } else {
    "{@same.join(", ")}, or perhaps {@similar.join(", ")}"
  }
}
