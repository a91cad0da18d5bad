// The language that a listener thinks they heard, and the ones that they may have mistaken for it.
import unicode

// Each other name that a language has, with its usual one. A name of two words is simply that
// language, whatever each word means alone. The form's note names languages in this order.
const usual_names: Map<Text, Text> = Map.of_pairs([
  ("bangla", "bengali"),
  ("chinese", "mandarin"),
  ("farsi", "persian"),
  ("kiswahili", "swahili"),
  ("filipino", "tagalog"),
  ("bahasa indonesia", "indonesian"),
  ("bahasa melayu", "malay"),
  ("bahasa malaysia", "malay"),
  ("chinese cantonese", "cantonese"),
  ("cantonese chinese", "cantonese"),
  ("chinese hakka", "hakka"),
  ("hakka chinese", "hakka"),
  ("chinese mandarin", "mandarin"),
  ("mandarin chinese", "mandarin"),
])

// Someone who doesn't speak them could take one for another in its group, through fading and noise.
const sound_alikes: List<List<Text>> = groups([
  "amharic tigrinya",
  "bengali assamese",
  "czech slovak polish",
  "danish norwegian swedish",
  "finnish estonian",
  "german dutch afrikaans",
  "hindi urdu punjabi nepali",
  "indonesian malay",
  "mandarin cantonese hakka",
  "persian dari tajik pashto",
  "russian ukrainian belarusian bulgarian",
  "serbian croatian bosnian macedonian",
  "spanish portuguese italian",
  "tamil malayalam telugu kannada",
  "thai lao",
  "turkish azerbaijani turkmen",
])

fn groups(lines: [Str]) -> List<List<Text>> {
  lines.map(line => line.words().map(word => "{word}"))
}

pub type Likeness = same | similar | other

// Its names are keys, as `keys` gives them.
pub data Guess { same: List<Text>, similar: List<Text> }

const between_names = ascii_set("/,;&+")

// "Spanish/English" is two names. Each is given as its language's usual one.
fn names_in(languages: Str) -> List<Text> {
  languages.split_in(between_names)
    .map(name => usual_name(unicode.name_key(name)))
    .filter(name => not name.is_empty())
}

// It makes no difference how two words are set apart.
fn usual_name(name: Str) -> Text {
  [first, second] = words_in(name) else return usual_names.get(name) else name
  usual_names.get("{first} {second}") else name
}

fn is_between_words(char: Char) -> Bool { char.is_space() or char is '(' | ')' | '-' }

fn words_in(name: Str) -> List<Str> {
  unicode.split_where(name, is_between_words).filter(word => not word.is_empty())
}

// Returns the form in which a schedule's languages are compared. Each word of a name is a key too,
// so that "Portuguese (Brazil)" is Portuguese, and so is the language of a known pair of its words.
pub fn keys(languages: Str) -> List<Text> {
  var found = List<Text>()
  for name in names_in(languages) {
    _ = found.push_unique(name)
    words = words_in(name)
    for at, word in words {
      _ = found.push_unique(usual_names.get(word) else word)
      if at > 0 and usual_names.get("{words[at - 1]} {word}") is some(language) {
        _ = found.push_unique(language)
      }
    }
  }

  found
}

// One name in the form. A whole name means that language alone, so Malay isn't Malayalam. Anything
// else means each language that begins with it.
type Typed { text: Str, is_whole: Bool }

fn Typed.finds(self, name: Str) -> Bool {
  if @is_whole { name == @text } else { name.starts_with(@text) }
}

// A known name of two words is also found by either one, unless that word alone is a name for some
// language, as Chinese is for Mandarin.
fn Typed.finds_pair(self, first: Str, second: Str) -> Bool {
  if @text.strip_prefix(first) is some(rest) and not rest.is_empty() {
    return Typed { ..self, text: unicode.trim_where(rest, is_between_words) }.finds(second)
  }

  [first, second].any(word => not usual_names.has(word) and @finds(word))
}

// Returns the usual name of each language that it may mean. `known` has the names that are found
// as they stand.
fn languages_meant(text: Str, known: [Text]) -> List<Text> {
  typed = Typed { text, is_whole: known.has(text) }
  var meant = known.filter(name => typed.finds(name)).map(name => usual_name(name))
  for name, usual in usual_names {
    if name.cut(' ') is (first, some(second)) and typed.finds_pair(first, second) {
      meant.push(usual)
    }
  }

  meant
}

// Returns none if any name that was typed means no language.
pub fn guess(typed: Str, scheduled: [Text]) -> Guess? {
  var known = copy scheduled
  for name, usual in usual_names {
    if not name.has(' ') { known.extend([usual, name]) }
  }

  known.append(sound_alikes.join([]))
  var same = Set<Text>()
  for name in names_in(typed) {
    meant = languages_meant(name, known)
    if meant.is_empty() { return none }
    same.extend(meant)
  }

  if same.is_empty() { return none }

  // Each word that was typed counts as similar, so a dialect keeps its language in the list.
  words = keys(typed)
  related = sound_alikes.filter(group => group.any(name => same.has(name) or words.has(name)))
  alike = Set.of(words + related.join([])).keys()
  Guess {
    same: same.keys(),
    similar: alike.filter(name => scheduled.has(name) and not same.has(name)),
  }
}

pub fn Guess.likeness(self, languages: [Text]) -> Likeness {
  if languages.any(key => @same.has(key)) { return :same }
  if languages.any(key => @similar.has(key)) { :similar } else { :other }
}

pub fn Guess.text(self) -> Text {
  if @similar.is_empty() {
    @same.join(", ")
  } else {
    "{@same.join(", ")}, or perhaps {@similar.join(", ")}"
  }
}
