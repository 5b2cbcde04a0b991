// Groups addresses by shape, which is what's left once the parts that a template fills in are taken
// out. Every page of an endless calendar then has one of a few shapes.
import codec
import sha256
import ./address

const max_segments = 6

// Returns the shape of a normalized address, as in http://old.example/cal/{n}/{month}?day&view.
//
// It keeps the scheme and the host, since a copy of a page under another of those isn't a trap.
pub fn pattern_of(url: Str) -> Text {
  parts = address.split(url)
  (path, query) = parts.target.cut('?')
  parts.origin
    + path_pattern(path, max_segments)
    + (if query is some(given) { query_pattern(given) } else { "" })
}

// How many folders a normalized address is in, which is 0 for http://old.example/a.
pub fn folder_count(url: Str) -> Int { url.cut('?').0.count("/") - 3 }

// Whether `url` is in a subfolder of the folder that `page` is in.
pub fn is_below(url: Str, page: Str) -> Bool {
  folder = page.cut('?').0.cut_last('/').0
  url.starts_with("{folder}/") and folder_count(url) > folder_count(page)
}

// Returns the one shape for everything under an address's first few `folders`.
pub fn pattern_under(url: Str, folders: Int) -> Text {
  parts = address.split(url)
  parts.origin + path_pattern(parts.target.cut('?').0, min(folders, max_segments))
}

// Whether a shape stands for everything under some folder.
pub fn is_cut_short(pattern: Str) -> Bool { pattern.cut('?').0.ends_with("/**") }

// A name for a shape that's short, and safe in a path.
pub fn id_of(pattern: Str) -> Text { codec.hex(sha256.sha256(pattern)[..12]) }

// A path is cut short where it has many segments or repeats one, as a broken relative link makes
// it do. Otherwise each turn around such a loop would be a new shape.
fn path_pattern(path: Str, most_segments: Int) -> Text {
  var pattern = "", seen = List<Str>()
  for segment in path.trim_prefix("/").split('/') {
    general = generalize(segment)
    is_loop = general == segment and seen.has(segment)
    if is_loop or seen.size == most_segments { return pattern + "/**" }
    pattern.add("/{general}")
    seen.push(segment)
  }

  pattern
}

// Only the names count, each of them once.
fn query_pattern(query: Str) -> Text {
  var names = query.split('&').map(pair => generalize(pair.cut('=').0))
  names.sort()
  names.dedup()
  "?" + names.join("&")
}

const hex_digits = ascii_set("0123456789abcdefABCDEF")
const decimal_digits = ascii_set("0123456789")
const letters = ascii_set_where(c => c is 'a'..='z' | 'A'..='Z')
const in_word = ascii_set_where(c => c is 'a'..='z' | 'A'..='Z' | '0'..='9')
const in_run = ascii_set_where(c => c is 'a'..='z' | 'A'..='Z' | '0'..='9' | '-' | '_')

// Replaces each id, number and month in a segment with a placeholder.
fn generalize(segment: Str) -> Text {
  var general = "", rest = segment
  while not rest.is_empty() {
    var size = rest.skip(0, in_run)
    if size > 0 {
      add_run(edit general, rest[..size])
    } else {
      size = if rest.starts_with("%") { 3 } else { 1 }  // An escape's digits aren't part of a run.
      general.add(rest[..size])
    }

    rest = rest[size..]
  }

  general
}

// Adds the general form of a whole run of letters, digits, - and _.
fn add_run(edit general: Text, run: Str) {
  if is_url_safe_id(run) { return general.add(`{id}`) }

  var rest = run
  while not rest.is_empty() {
    (size, placeholder) = first_piece(rest)
    general.add(placeholder else rest[..size])
    rest = rest[size..]
  }
}

// Random base64 nearly always has a digit, and a capital in the middle of a word. Few titles do.
fn is_url_safe_id(run: Str) -> Bool {
  run.size >= 16
    and run.find_in(decimal_digits) is not none
    and any i in 1..run.size { run[i - 1] is 'a'..='z' and run[i] is 'A'..='Z' }
}

// Returns the size of the piece that `text` begins with, and its placeholder if it has one.
fn first_piece(text: Str) -> (Int, Str?) {
  if starts_with_uuid(text) { return (uuid_form.size, `{id}`) }

  // A word may run into the eight digits that begin a UUID.
  end = text.skip(0, in_word)
  word = text[..if end > 8 and starts_with_uuid(text[end - 8..]) { end - 8 } else { end }]
  number_size = word.skip(0, decimal_digits)
  letter_count = word.skip(0, letters)
  if word.is_empty() {
    (1, none)
  } else if number_size < word.size and letter_count < word.size and is_id(word) {
    (word.size, `{id}`)
  } else if number_size > 0 {
    (number_size, `{n}`)
  } else if is_month(word[..letter_count]) {
    (letter_count, `{month}`)
  } else {
    (letter_count, none)
  }
}

const uuid_form = "xxxxxxxx-xxxx-xxxx-xxxx-xxxxxxxxxxxx"

fn starts_with_uuid(text: Str) -> Bool {
  text.size >= uuid_form.size and every i in 0..uuid_form.size {
    if uuid_form[i] == '-' { text[i] == '-' } else { hex_digits.has(text[i]) }
  }
}

// Tests a word that has both letters and digits.
fn is_id(word: Str) -> Bool {
  word.size >= 16 or (word.size >= 8 and word.skip(0, hex_digits) == word.size)
}

const months: [Str] = [
  "january", "february", "march", "april", "may", "june", "july", "august", "september", "october",
  "november", "december",
]

fn is_month(word: Str) -> Bool {
  word.size >= 3
    and months.any(
      month => word.equals_no_case_ascii(month) or word.equals_no_case_ascii(month[..3])
    )
}
