// Turns the many ways of writing a web address into one text.
import url
import ./host

pub const max_size = 2_048

pub type Address { pub readonly text: Text }
  claim is_normalized(@text)

// Whether normalizing something gives this text. That normalizing it again changes nothing isn't
// proved, so the store checks that of each new address.
pub spec fn is_normalized(text: Text) -> Bool {
  opaque
  any absolute: Str { normalizes_to(absolute, text) }
}

// The double negative makes this false for a call that doesn't return.
spec fn normalizes_to(absolute: Str, text: Text) -> Bool {
  opaque
  not (if normal_text(absolute) returns some(normal) { normal != text })
}

// Returns none unless `written` is a whole http or https address that fits in `max_size`.
pub fn normalize(written: Str) -> Address? { normalize_absolute(as_a_browser_reads(written)) }

// The same for a link, which may be relative to `page`, a normalized address. `url.resolve` would
// refuse many links that browsers follow.
pub fn resolve(page: Str, written: Str) -> Address? {
  whole = as_a_browser_reads(written)
  scheme = page.cut('/').0
  if has_scheme(whole) and not whole.lower_ascii().starts_with(scheme) {
    return normalize_absolute(whole)
  }

  // With the page's own scheme, a link is read as if it had none.
  link = if has_scheme(whole) { whole[scheme.size..] } else { whole[..] }
  location = page.cut('?').0
  base = if link.is_empty() {
    page
  } else if link.starts_with("//") {
    scheme
  } else if link.starts_with("/") {
    split(page).origin
  } else if link.starts_with("?") {
    location
  } else {
    location[..location.cut_last('/').0.size + 1]
  }

  normalize_absolute(base + link)
}

const in_scheme = ascii_set_where(c => c is 'a'..='z' | 'A'..='Z' | '0'..='9' | '+' | '-' | '.')

fn has_scheme(link: Str) -> Bool {
  link.get(0) is some(first) and first.is_letter() and link.get(link.skip(0, in_scheme)) == ':'
}

fn normalize_absolute(absolute: Str) -> Address? {
  text = try normal_text(absolute)
  prove normalizes_to(absolute, text) by { unfold normalizes_to(absolute, text) }
  prove is_normalized(text) by { unfold is_normalized(text) }
  Address { text }
}

fn normal_text(absolute: Str) -> Text? {
  (location, query) = absolute.cut('?')
  (scheme, rest) = location.cut(':')
  slashed = try rest
  (authority, path) = slashed[slashed.skip(0, "/")..].cut('/')  // Browsers take any number of them.
  origin = try normalize_origin(scheme.lower_ascii(), authority)
  text = origin + normalize_path("/{path else ""}") + normalize_query(query else "")
  if text.size <= max_size { text } else { none }
}

// The pieces of a normalized address. `target` is the path with its query.
pub data Parts { origin: Str, host: Str, target: Str }

// What's between "://" and the port or the path.
pub spec fn host_of(text: Text) -> [u8] {
  opaque
  (text.cut_text("://").1 else "").cut('/').0.cut(':').0
}

pub fn split(text: Str) -> Parts {
  claim result.host == host_of(text)

  rest = text.cut_text("://").1 else panic("a normalized address has a scheme")
  authority = rest.cut('/').0
  target = rest[authority.size..]
  Parts { origin: text[..text.size - target.size], host: authority.cut(':').0, target }
}

const controls_and_space = ascii_set_where(c => c <= ' ')

// Browsers strip the ends, skip line breaks and tabs, never send the fragment, and take \ for /
// before the query. Unlike them, this also drops white space that's straight before the fragment.
fn as_a_browser_reads(link: Str) -> Text {
  stripped = link.trim_chars(controls_and_space)
  sent = stripped.cut('#').0.replace("\t", "").replace("\n", "").replace("\r", "")
  (location, query) = sent.trim().cut('?')
  location.replace("\\", "/") + (if query is some(given) { "?{given}" } else { "" })
}

table default_port(scheme: Str) -> Int? {
  "http"  => 80
  "https" => 443
  else    => none
}

// A user name and password are left out, so that they're never passed on to volunteers.
fn normalize_origin(scheme: Str, authority: Str) -> Text? {
  usual_port = try default_port(scheme)
  (written_host, written_port) = (authority.cut_last('@').1 else authority).cut(':')
  origin = "{scheme}://{try host.normalize(written_host)}"
  digits = written_port else ""
  if digits.is_empty() { return origin }

  port = try u16.of(try digits.to_u64())
  if port == 0 { none } else if Int(port) == usual_port { origin } else { "{origin}:{port}" }
}

fn normalize_path(path: Str) -> Text {
  escaped = normalize_escapes(path)
  url.remove_dot_segments(escaped.split('/').map(segment => without_session(segment)).join("/"))
}

// Java's servers put a session in the path, as in /cart;jsessionid=1A2B.
fn without_session(segment: Str) -> Text {
  (name, parameters) = segment.cut(';')
  kept = (parameters else return segment).split(';')
    .filter(parameter => not parameter.lower_ascii().starts_with("jsessionid="))
  if kept.is_empty() { name } else { "{name};{kept.join(";")}" }
}

// Returns "" or a query with its "?". The sort is stable, so a repeated name's values keep their
// order, which often matters to the site.
fn normalize_query(query: Str) -> Text {
  escaped = normalize_escapes(query)
  var pairs = escaped.split('&').map(pair => without_tracking(pair))
  pairs.retain(pair => not pair.is_empty())
  if pairs.is_empty() { return "" }

  sorted_from = if is_route(pairs[0]) { 1 } else { 0 }
  pairs[sorted_from..].sort_by(pair => pair.cut('=').0)
  "?" + pairs.join("&")
}

// Some forums read the page from the start of the query, as in ?threads/tea.12/&page=2.
fn is_route(first_part: Str) -> Bool { first_part.has('/') and not first_part.has('=') }

// Some sites separate parameters with ";", as in PHPSESSID=9f;topic=12. To others it's part of a
// value, so what it separates is never sorted.
fn without_tracking(pairs: Str) -> Text {
  pairs.split(';').filter(pair => not is_tracking(pair)).join(";")
}

// These say who is visiting, and not which page is wanted. "sid" isn't here, since many sites use
// it for a story's id.
fn is_tracking(pair: Str) -> Bool {
  name = pair.cut('=').0.lower_ascii()
  name.starts_with("utm_") or name is "fbclid" | "gclid" | "msclkid" | "jsessionid" | "phpsessid"
}

const unreserved =
  ascii_set_where(c => c is 'a'..='z' | 'A'..='Z' | '0'..='9' | '-' | '.' | '_' | '~')

// These may mean one thing to a site when they're escaped and another when they aren't.
const delimiters = ascii_set("/?:@!$&'()*+,;=")

// Gives each byte one spelling. A % that doesn't begin an escape is itself escaped.
pub fn normalize_escapes(written: Str) -> Text {
  var out = "", at = 0
  while at < written.size {
    escaped = escape_at(written, at)
    byte = escaped else written[at]
    if unreserved.has(byte) or (escaped is none and delimiters.has(byte)) {
      out.push_char(Char(byte))
    } else {
      out.add("%" + Int(byte).hex(2).upper_ascii())
    }

    at += if escaped is none { 1 } else { 3 }
  }

  out
}

fn escape_at(text: Str, at: Int) -> u8? {
  if text.get(at) != '%' { return none }
  u8.of(try (try text.bytes.slice(at + 1, at + 3)).parse_digits(16))
}
