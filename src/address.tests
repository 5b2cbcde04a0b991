import unicode

fn normal(written: Str) -> Text? { normalize(written)?.text }
fn linked(link: Str) -> Text? { resolve("https://old.example/a/b/c?x=1", link)?.text }

test "spellings of one address give one text" {
  written = each(
    "http://old.example/~ann/caf%C3%A9?a=1&b=2",
    "HTTP://Old.Example.:80/%7Eann/caf%c3%a9?b=2&a=1#top",
    " http://old.example:/~ann/x/../café?a=%31&&b=2\n",
    "http://ann:secret@old.example:080/./~ann/x/%2E%2e/café?a=1&utm_source=mail&b=2",
    "http:\\\\old.example\\~ann\\ca\tfé;JSESSIONID=1A?PHPSESSID=9&a=1&b=2",
  )
  expect normal(written) == "http://old.example/~ann/caf%C3%A9?a=1&b=2"
}

test "each tracking parameter is dropped, and so is a line break" {
  name =
    each("utm_medium", "fbclid", "gclid", "msclkid", "jsessionid", "phpsessid", "GCLID", "%67clid")
  expect normal("http://old.example/a\r\nb?{name}=1") == "http://old.example/ab"
}

test "a session is dropped from among parameters that a ; separates" {
  (written, expected) = each(
    ("/index.php?PHPSESSID=9f;topic=12", "/index.php?topic=12"),
    ("/index.php?topic=12;PHPSESSID=9f", "/index.php?topic=12"),
    ("/show;jsessionid=1A;id=12", "/show;id=12"),
  )
  expect normal("http://old.example{written}") == "http://old.example{expected}"
}

const page_parameters: [Str] = ["topic=1", "topic=2", "id=", "print", "sid=4", "q=utm_a"]
const trackers: [Str] = ["PHPSESSID=9f", "jsessionid=1A", "utm_source=mail", "gclid="]

test "a tracker goes and every parameter stays, wherever it's put" (picks: List<u8>, place: u8) {
  (start, separator, end, tracker) = each(
    ("/a?", "&", "", each(trackers)),
    ("/a?", ";", each("", "&z=1"), each(trackers)),
    ("/a;", ";", each("", "/b"), "JSESSIONID=1A"),
  )

  var parameters = picks.map(pick => page_parameters[Int(pick) % page_parameters.size])
  parameters.truncate(4)
  parameters.push("page=3")
  plain = linked("{start}{parameters.join(separator)}{end}") else panic("it's valid")
  expect parameters.all(parameter => plain.contains(parameter))

  parameters.insert(Int(place) % (parameters.size + 1), tracker)
  expect linked("{start}{parameters.join(separator)}{end}") == plain
}

// What a forum reads from an address: a route, if its query begins with one, and the other parts
// in any order.
fn as_a_forum_reads(link: Str) -> (Text?, List<Text>) {
  var parts = (link.cut('?').1 else "").split('&').map(part => Text(part))
  parts.retain(part => part != "" and not trackers.has(part))
  has_route = parts.first() is some(first) and first.has('/') and not first.has('=')
  route = if has_route { some(parts.remove(0)) } else { none }
  (route, parts.sorted_by(part => part.cut('=').0))
}

const routes: [Str] = ["threads/tea.12/", "/", "a/b;c", "zoo/"]
const other_parts: [Str] = ["", "page=2", "page=1", "print", "to=/x", "z%2Fb", "z/b=1", "z/b;c=1"]

test "a forum finds the same route and parts in a link and in its normalized text" (
  picks: List<u8>,
) {
  (skipped, route) = (each("", "&", "gclid=&&"), each(routes))
  choices = routes + other_parts + trackers
  rest = picks.first_items(6).map(pick => choices[Int(pick) % choices.size])
  link = "/index.php?{skipped}{route}&{rest.join("&")}"
  text = linked(link) else panic("it's valid")
  expect as_a_forum_reads(text) == as_a_forum_reads(link)

  // Links that a forum can't tell apart are queued once.
  expect text == "https://old.example/index.php?" + ([route] + as_a_forum_reads(link).1).join("&")
  expect normal(text) == text
}

test "a query that doesn't begin with a route is sorted whole" (picks: List<u8>) {
  choices = routes + other_parts[1..]
  var parts = picks.first_items(6).map(pick => choices[Int(pick) % choices.size])
  parts.insert(0, each(other_parts[1..]))
  text = linked("/?{parts.join("&")}") else panic("it's valid")
  expect text == "https://old.example/?" + parts.sorted_by(part => part.cut('=').0).join("&")
  expect normal(text) == text
}

test "what a site could tell apart is kept" {
  written = each(
    "https://old.example/",
    "https://old.example:80/",
    "http://www.old.example/A/",
    "http://old.example/a%2Fb//c",
    "http://old.example/?a=2&a=1",
    "http://old.example/?a&b=&c=x%26y+z&sid=4",
  )
  expect normal(written) == written
}

test "links are resolved against their page" {
  expect linked("d") == "https://old.example/a/b/d"
  expect linked("../../../d e") == "https://old.example/d%20e"
  expect linked("12:30") == "https://old.example/a/b/12:30"
  expect linked("?y=50%") == "https://old.example/a/b/c?y=50%25"
  expect linked("/go?to=http://b.example/../x") == "https://old.example/go?to=http://b.example/../x"
  expect linked("//cdn.example") == "https://cdn.example/"
  expect linked("http://old.example@other.example?") == "http://other.example/"
  expect linked(each("", "#top")) == "https://old.example/a/b/c?x=1"
}

test "a link with too few or too many slashes is followed, as it is in a browser" {
  expect linked("https:/d.html") == "https://old.example/d.html"
  expect linked("https:///old.example/d.html") == "https://old.example/d.html"
  expect linked("https:Talk:Tea") == "https://old.example/a/b/Talk:Tea"
}

// The answers are those of the URL Standard's parser.
test "a link leads where a browser goes, with any scheme and any run of slashes" {
  (scheme, count) = (each("", "https:", "HTTPS:", "http:", "Http:"), each(0..5))
  link = scheme + each("/", "\\").repeat(count) + "b.example/d?y"
  expect linked(link)
    == if scheme.lower_ascii() == "http:" {
      "http://b.example/d?y"
    } else if count == 0 {
      "https://old.example/a/b/b.example/d?y"
    } else if count == 1 {
      "https://old.example/b.example/d?y"
    } else {
      "https://b.example/d?y"
    }
}

type ControlOrSpace = u8 where it <= 0x20

test "a link leads to the same place with any controls and spaces around it" (
  lead: List<ControlOrSpace>,
  tail: List<ControlOrSpace>,
) {
  link = each("", "d", "../d?y=1", "?y", "#top", "//b.example", "http://b.example:81", "mailto:a")
  padded = concat([lead, link, tail]).utf8_lossy()
  expect linked(padded) == linked(link) and normal(padded) == normal(link)
}

test "a control character is stripped only at the very ends of a link" {
  code = each(0..0x20)
  control = "{Char(u8(code))}"
  kept = if control is "\t" | "\n" | "\r" { "" } else { "%" + code.hex(2).upper_ascii() }
  expect linked("{control}/a{control}b{control}?c{control}d{control}")
    == "https://old.example/a{kept}b{kept}?c{kept}d"

  // White space before a fragment is dropped, and that includes a form feed.
  expect linked("/a{control}#top") == "https://old.example/a{if code == 0xc { "" } else { kept }}"
  expect linked("/a #top") == "https://old.example/a"
  expect linked("/a!\u{7f}") == "https://old.example/a!%7F"
}

test "only a web address on a named host is accepted" {
  expect normal(each("", "/a", "old.example/a")) is none
  link = each(
    "mailto:ann@old.example",
    "javascript:go('http://old.example/')",
    "ftp://old.example/",
    "http:///a",
    "http://127.0.0.1/",
    "http://[::1]/",
    "http://old.example:0/",
    "http://old.example:65536/",
    "http://old.example:x/",
  )
  expect linked(link) is none
}

test "the size is limited after normalizing" {
  longest = "http://old.example/".pad_end(2_048, 'a')
  expect normal(longest + "#top") == longest
  expect normal(longest + "a") is none
}

const awkward: [Str] = [
  "/",
  ".",
  "..",
  "%",
  "2",
  "e",
  "%2e",
  "%25",
  "?",
  "&",
  "=",
  "a",
  "B",
  "é",
  " ",
  "\\",
  "#",
  ":",
  "@",
  ";",
  "jsessionid=",
  "utm_",
  "[",
  "\n",
  "\u{8}",
]

test "a normalized address stays as it is, and is valid" (picks: List<u8>, tail: Text) {
  link = picks.map(pick => awkward[Int(pick) % awkward.size]).join("") + tail
  if linked(link) is some(text) {
    expect normal(text) == text
    expect url.parse(text)?.raw_host == split(text).host
    expect split(text).origin + split(text).target == text
  }
}

const host_pieces: [Str] = [
  "a",
  "B",
  "1",
  "0x",
  "-",
  "_",
  ".",
  "。",
  "．",
  "é",
  "İ",
  "ß",
  "\u{ff0f}",
  "＠",
  "xn--",
  "%41",
  "%",
  "%2E",
  "%C3%A9",
  "\u{ad}",
  "@",
  ":",
  "0",
  "80",
  "443",
  " ",
]

// The store refuses an address that would change again, along with the report that it came in.
test "a normalized origin stays as it is" (picks: List<u8>, is_secure: Bool) {
  pieces = picks.first_items(6).map(pick => host_pieces[Int(pick) % host_pieces.size]).join("")
  for authority in ["{pieces}old.example", "old.example{pieces}"] {
    if normal("{if is_secure { "HTTPS" } else { "http" }}://{authority}") is some(text) {
      expect normal(text) == text
      expect url.parse(text)?.raw_host == split(text).host
    }
  }
}

// How a host's character is written, and what goes in front of it.
type Spelling = plain | escaped | after(Invisible) | after_escaped(Invisible)

table Invisible    | text: Str {
  soft_hyphen      | "\u{ad}"
  zero_width_space | "\u{200b}"
  byte_order_mark  | "\u{feff}"
  variation        | "\u{e0100}"
}

fn escape_all(text: Str) -> Text { text.bytes.map(byte => "%{Int(byte).hex(2)}").join("") }

fn Spelling.write(self, character: Str) -> Text {
  match self {
    :plain => character
    :escaped => escape_all(character)
    :after(invisible) => invisible.text + character
    :after_escaped(invisible) => escape_all(invisible.text) + character
  }
}

test "a host is the same with any escapes and invisible characters" (spellings: List<Spelling>) {
  (name, expected) = each(
    ("WWW.old.example.", "www.old.example"),
    ("münchen。example", "xn--mnchen-3ya.example"),
    ("mu\u{308}nchen.example", "xn--mnchen-3ya.example"),
  )
  var written = ""
  for i, character in name.char_list() {
    written.add((spellings.get(i) else :plain).write("{character}"))
  }

  // They don't count toward the size of a name or a label.
  written.add("\u{200b}".repeat(each(0, 1, 300)))
  expect host.normalize(written) == expected
  expect linked("//ann@{written}:8080/%2541") == "https://{expected}:8080/%2541"
}

// UTS 46 has a browser drop what Unicode calls ignorable, apart from the joiners, marks of
// direction, tags and unassigned codes.
test "just the characters that a browser drops from a host are dropped" {
  plane = each(0, 1, 14)
  for code in plane * 0x10000..(plane + 1) * 0x10000 {
    character = Char.of(u32(code)) else continue
    is_dropped = unicode.is_default_ignorable(character)
      and unicode.category(character) is not :unassigned
      and code is not (0x61c | 0x200c..=0x200f | 0x202a..=0x202e | 0x2066..=0x2069)
      and code is not 0xe0001..=0xe007f
    expect (host.normalize("a{character}b.example") == "ab.example") == is_dropped
  }
}

test "an escape in a host can't end it, or be decoded twice" {
  for byte in 0..256 {
    link = "http://a%{byte.hex(2)}b.example/"
    if normal(link) is some(text) {
      expect text == "http://a{Char(u8(byte)).lower_ascii()}b.example/" and normal(text) == text
      expect url.parse(text)?.raw_host == "a{Char(u8(byte)).lower_ascii()}b.example"
    }

    expect normal("http://a%25{byte.hex(2)}b.example/") is none
  }

  expect normal(each("http://a%.example/", "http://%6\u{ad}1.example/", "http://％61.example/"))
    is none
}
