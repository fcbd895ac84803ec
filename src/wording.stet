// The words that carriers use for places, which are read and written as text:
//
//     Label        the bakery          or, where names clash, "the bakery #17" or just "#17"
//     Description  third door on the left above the bakery
//     Place        just above the bakery
//                  just past the third door on the left above the bakery
//
// The last two can end with a comma and the lane's label.
import unicode
import ./counting { Count, Ordinal }
import ./lanes { Heading, Side }

pub type Name = Text where is_name(it), "must be 1 to 120 characters, with no comma or #"

fn is_name(text: Str) -> Bool {
  not unicode.trim(text).is_empty()
    and text.char_count() <= 120
    and text.char_list().all(char => char is not ',' | '#' and not char.is_unsafe_to_print())
}

// Two names are the same if they differ only in case, in spacing or in a leading "the".
pub fn name_key(name: Str) -> Text {
  unicode.name_key(unicode.words(name).join(" ")).trim_prefix("the ")
}

// Refers to a lane, a landmark or a junction. If there's an id, the name is only for people.
pub data Label { name: Text, id: Int? = none }

// Where a count begins, and which way it goes.
pub data Start { heading: Heading, landmark: Label, lane: Label? = none }

pub data Description { count: Count, start: Start }

// Where something new goes: right after the counted door, or else right after the landmark.
pub data Place { past: Count?, start: Start }

// Writing

const ordinal_words: List<Text> = [
  "first", "second", "third", "fourth", "fifth", "sixth", "seventh", "eighth", "ninth", "tenth",
  "eleventh", "twelfth", "thirteenth", "fourteenth", "fifteenth", "sixteenth", "seventeenth",
  "eighteenth", "nineteenth", "twentieth",
]

fn ordinal_suffix(nth: Ordinal) -> Str {
  if 11 <= nth % 100 <= 13 { return "th" }
  match nth % 10 {
    1 => "st"
    2 => "nd"
    3 => "rd"
    else => "th"
  }
}

pub fn ordinal_text(nth: Ordinal) -> Text {
  if ordinal_words.get(nth - 1) is some(word) { word } else { "{nth}{ordinal_suffix(nth)}" }
}

pub fn count_text(count: Count) -> Text {
  "{ordinal_text(count.nth)} door on the {count.side.name}"
}

table preposition(heading: Heading) -> Str {
  :up   => "above"
  :down => "below"
}

fn start_text(start: Start) -> Text {
  text = "{preposition(start.heading)} {start.landmark}"
  if start.lane is some(lane) { "{text}, {lane}" } else { text }
}

pub Label is Shown {
  fn text(self) -> Text {
    if @id is some(id) { "{@name} #{id}".trim_start() } else { @name }
  }
}

pub Description is Shown {
  fn text(self) -> Text { "{count_text(@count)} {start_text(@start)}" }
}

pub Place is Shown {
  fn text(self) -> Text {
    if @past is some(count) {
      "just past the {Description { count, start: @start }}"
    } else {
      "just {start_text(@start)}"
    }
  }
}

// Reading

// Returns the words that follow the phrase, if they begin with it in any case.
fn after(words: [Str], phrase: Str) -> [Str]? {
  var rest = words
  for wanted in phrase.words() {
    if not (try rest.first()).equals_no_case_ascii(wanted) { return none }
    rest = rest[1..]
  }

  rest
}

// Reads a word such as "third" or "3rd".
fn read_ordinal(word: Str) -> Ordinal? {
  lower = word.lower_ascii()
  if ordinal_words.find(lower) is some(index) { return index + 1 }
  digits = try lower.bytes.slice(0, lower.size - 2)
  nth = try Ordinal.of(try digits.parse_digits(10))
  if lower.ends_with(ordinal_suffix(nth)) { nth } else { none }
}

fn read_label(text: Str) -> Label? {
  (before, number) = text.cut('#')
  name = before.trim()
  id: Int? = if number is some(digits) { try digits.trim().parse_digits(10) } else { none }
  if is_name(name) or (name.is_empty() and id is not none) { Label { name, id } } else { none }
}

fn read_start(words: [Str]) -> Start? {
  heading = try Heading.all.first_where(each => after(words, preposition(each)) is not none)
  labels = words[1..].join(" ")
  (landmark, rest) = labels.cut(',')
  lane: Label? = if rest is some(text) { try read_label(text) } else { none }
  Start { heading, landmark: try read_label(landmark), lane }
}

fn read_description(all_words: [Str]) -> Description? {
  words = after(all_words, "the") else all_words
  nth = try read_ordinal(try words.first())
  rest = try after(words[1..], "door on the")
  side = try Side.from_name((try rest.first()).lower_ascii())
  Description { count: Count { nth, side }, start: try read_start(rest[1..]) }
}

fn read_place(words: [Str]) -> Place? {
  if after(words, "just past") is some(rest) {
    description = try read_description(rest)
    return Place { past: description.count, start: description.start }
  }

  Place { past: none, start: try read_start(try after(words, "just")) }
}

pub Label is FromText {
  misfit = "must be a name, or an id such as #17"
  fn read(text: Str) -> Label? { read_label(text) }
}

pub Description is FromText {
  misfit = "must be like: third door on the left above the bakery"
  fn read(text: Str) -> Description? { read_description(text.words().list()) }
}

pub Place is FromText {
  misfit =
    "must be like: just above the bakery, or: just past the third door on the left above the bakery"

  fn read(text: Str) -> Place? { read_place(text.words().list()) }
}
