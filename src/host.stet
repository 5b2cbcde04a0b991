// Host names, in the one spelling that the service stores and compares.
import unicode
import ./punycode

// A lower-case ASCII name of two or more labels. It's never an IP address or a bare name such as
// localhost.
pub type Host = Text where is_host(it)

fn is_host(name: Str) -> Bool {
  name.size <= 253
    and name.has('.')
    and name == name.lower_ascii()
    and name.split('.').all(label => 1 <= label.size <= 63)
    and Url.host_kind(name) is some(:name)
}

// Returns none if `written` isn't a host name.
pub fn normalize(written: Str) -> Host? {
  decoded = try written.percent_decode()
  if decoded.is_ascii() { return Host.of(decoded.trim_suffix(".").lower_ascii()) }

  var visible = ""
  for c in decoded.chars {
    if not is_dropped(c) { visible.push_char(c) }
  }

  // The ASCII form is never shorter, so these tests only spare the work of making it.
  if visible.char_count() > 254 { return none }
  folded = unicode.lower_simple(unicode.nfkc(visible)).replace("。", ".")
  if folded.split('.').any(label => label.char_count() > 63) { return none }

  Host.of(folded.trim_suffix(".").split('.').map(label => punycode.to_ascii(label)).join("."))
}

// The invisible characters that a browser drops from a host, which UTS 46 calls "ignored".
// `unicode.is_default_ignorable` has more, such as the joiners, which make a different name.
table is_dropped(c: Char) -> Bool {
  '\u{ad}' or '\u{34f}' or '\u{200b}' or '\u{feff}' => true       // hints about breaks
  '\u{115f}' or '\u{1160}' or '\u{3164}' or '\u{ffa0}' => true    // Hangul's fillers
  '\u{17b4}' or '\u{17b5}' or '\u{180b}'..='\u{180f}' => true     // Khmer and Mongolian
  '\u{2060}'..='\u{2064}' or '\u{206a}'..='\u{206f}' => true      // formats
  '\u{1bca0}'..='\u{1bca3}' or '\u{1d173}'..='\u{1d17a}' => true  // shorthand and music
  '\u{fe00}'..='\u{fe0f}' or '\u{e0100}'..='\u{e01ef}' => true    // variation selectors
  else => false
}

// A route takes this for the `:domain` in its path, so that it's given any spelling as the one
// that's stored. What isn't a host name gets 404.
pub type Domain { pub readonly name: Host }

pub Domain is Shown {
  fn text(self) -> Text { @name }
}

pub Domain is FromText {
  fn read(written: Str) -> Domain? { Domain { name: try normalize(written) } }
}

// Whether `name` is `domain` or one of its subdomains. A single label, such as "org", isn't a
// domain.
pub spec fn is_under(name: [u8], domain: [u8]) -> Bool {
  decreases name.size

  parent = name.cut('.').1 else return false
  name == domain or is_under(parent, domain)
}

pub proof fn domains_nest(name: [u8], one: [u8], other: [u8]) {
  decreases name.size
  claim if is_under(name, one) and is_under(name, other) {
    is_under(one, other) or is_under(other, one)
  }

  if name.cut('.').1 is some(parent) { domains_nest(parent, one, other) }
}

expect normalize("WWW.Example.COM.") == "www.example.com"
expect normalize(each("MÜNCHEN.de", "mu\u{308}nchen。de")) == "xn--mnchen-3ya.de"
expect normalize(each("", "localhost", "10.0.0.1", "0x7f.1", "a..b", "a.b..", "a b.c")) is none
