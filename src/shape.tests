import codec
import sha256

fn shape(target: Str) -> Text {
  pattern_of("http://old.example{target}").trim_prefix("http://old.example")
}

test "a calendar's pages share a shape" {
  expect shape(each("/cal/2027/1/1", "/cal/1999/12/31")) == `/cal/{n}/{n}/{n}`
  expect shape(each("/cal/2027-Jan.html", "/cal/3001-september.html")) == `/cal/{n}-{month}.html`
  expect shape(each("/cal.php?day=1&view=a", "/cal.php?day=9&day=9&view=b")) == "/cal.php?day&view"
}

test "ids are taken out" {
  id = each("3f2a9c1d", "0b5e1c52-8f0a-4f6e-9d57-2c3b1a0e7d44", "Zk3xQp9LmWv7RtYb")
  expect shape("/files/{id}.png") == `/files/{id}.png`
  expect shape("/page2") == `/page{n}`
}

test "an id may have - and _, and so a title may be taken for one" {
  target = each("/cal/Zk3xQp9LmW-7RtYbN4sD2A/1", "/cal/_k3xQp9LmWv7RtYbN4sD2A/2")
  expect shape(target) == `/cal/{id}/{n}`
  expect shape("/t/iPhone-12-review-and-photos") == `/t/{id}`
  expect shape("/wiki/Apollo_11_Moon_landing") == `/wiki/Apollo_{n}_Moon_landing`
  expect shape("/t/my-trip-to-paris-2019") == `/t/my-trip-to-paris-{n}`
}

test "a UUID is taken out when a hyphen follows it" {
  expect shape("/cal/0b5e1c52-8f0a-4f6e-9d57-2c3b1a0e7d44-2027") == `/cal/{id}-{n}`
}

fn uuid_of(random: [u8]) -> Text {
  hex = codec.hex(random)
  "{hex[..8]}-{hex[8..12]}-{hex[12..16]}-{hex[16..20]}-{hex[20..32]}"
}

test "addresses that differ only in a UUID share a shape" (one: [u8; 16], other: [u8; 16]) {
  lead = each("/", "/event", "/face-", "/v2", "/a%20", "/a_", "/?", "/?id=")
  tail = each("", "-", "-2027", "-tea", "de", "x", ".png", "/a")
  expect shape("{lead}{uuid_of(one)}{tail}") == shape("{lead}{uuid_of(other)}{tail}")
}

type IdStyle = decimal | hex | uuid | base32 | base64_url

fn IdStyle.write(self, random: [u8]) -> Text {
  match self {
    :decimal => random.map(byte => "{byte}").join("")
    :hex => codec.hex(random)
    :uuid => uuid_of(random)
    :base32 => codec.base32_with(random, codec.Base32Options { hex: false, padded: false })
    :base64_url => codec.base64_url(random)
  }
}

// Each stray shape is fetched in full, and its pages bring more ids. So a trap ends only if strays
// are rare.
test "nine in ten of a site's random ids share a shape, however they're written" {
  (style, size) = (each(IdStyle.all), each(16, 20, 32))
  (lead, tail) = each(("/cal/", "/1"), ("/cal/s=", ".html"), ("/a%20", "%2C"), ("/cal?", ""))
  var counts = Map<Text, Int>()
  for i in 0..500 {
    counts.increment(shape(lead + style.write(sha256.sha256("{i}")[..size]) + tail))
  }

  expect counts.any((_, count) => count >= 450)
}

// Pieces of a run, none of which has a digit or makes a small letter come before a capital.
const fillers: [Str] = ["-", "_", "k-", "Q_", "-x-", "Zz_"]

test "a run is one id just if it's long, and has a digit and a small letter before a capital" (
  picks: List<u8>,
  place: u8,
) {
  (size, digit, pair) = (each(15, 16, 60), each("7", "-"), each("aB", "Ab", "a-B", "AB"))
  (lead, tail) = each(("/", ""), ("/x.", ".y"), ("/x%2C", "%C3%A9y"))
  filler = picks.map(pick => fillers[Int(pick) % fillers.size]).join("").pad_end(size, '_')
  marks = "{digit}-{pair}-"
  cut = Int(place) % (size - marks.size + 1)
  run = filler[..cut] + marks + filler[cut..size - marks.size]

  is_id = size >= 16 and digit == "7" and pair == "aB"
  expect shape(lead + run + tail)
    == lead + (if is_id { `{id}` } else { run.replace("7", `{n}`) }) + tail
}

test "words are kept" {
  target = each("/", "/about/", "/wiki/Caf%C3%A9", "/mayor", "/internationalization")
  expect shape(target) == target
}

test "a path that loops or is very deep is cut short" {
  expect shape(each("/a/b/a", "/a/b/a/b/a/c", "/a/b/b")) == "/a/b/**"
  expect shape("/a/b/c/d/e/f") == "/a/b/c/d/e/f"
  expect shape(each("/a/b/c/d/e/f/g", "/a/b/c/d/e/f/h/i")) == "/a/b/c/d/e/f/**"
}

test "every address has a shape on its own origin" (link: Text) {
  if address.resolve("http://old.example/", link) is some(found) {
    expect pattern_of(found.text).starts_with(address.split(found.text).origin + "/")
  }
}
