// The ASCII form of a label in an international host name (RFC 3492).

const base = 36
const digits = "abcdefghijklmnopqrstuvwxyz0123456789"

// The time that this takes is the square of the label's size.
pub fn to_ascii(label: Str) -> Text {
  if label.is_ascii() { return label }

  codes = label.char_list().map(c => Int(c))
  var out = "xn--"
  for c in label.chars {
    if Int(c) < 128 { out.push_char(c) }
  }

  ascii_count = codes.count(code => code < 128)
  if ascii_count > 0 { out.push('-') }

  // Each other character is written as a distance from the last, in order of code and position.
  var written = ascii_count, floor = 128, delta = 0, bias = 72
  while codes.filter(code => code >= floor).min() is some(next) {
    delta += (next - floor) * (written + 1)
    for code in codes {
      if code < next { delta += 1 }
      if code == next {
        add_number(edit out, delta, bias)
        bias = adapt(delta, written + 1, is_first: written == ascii_count)
        delta = 0
        written += 1
      }
    }

    delta += 1
    floor = next + 1
  }

  out
}

fn add_number(edit out: Text, number: Int, bias: Int) {
  var left = number, place = base
  loop {
    threshold = (place - bias).clamp(1, 26)
    if left < threshold { return out.push_char(Char(digits[left])) }
    out.push_char(Char(digits[threshold + (left - threshold) % (base - threshold)]))
    left = (left - threshold) / (base - threshold)
    place += base
  }
}

fn adapt(delta: Int, written: Int, is_first: Bool) -> Int {
  var scaled = delta / (if is_first { 700 } else { 2 }), bias = 0
  scaled += scaled / written
  while scaled > 455 {
    scaled /= 35
    bias += base
  }

  bias + base * scaled / (scaled + 38)
}

expect to_ascii("plain") == "plain"
expect to_ascii("münchen") == "xn--mnchen-3ya"
expect to_ascii("рф") == "xn--p1ai"

// These two are samples from the RFC.
expect to_ascii("他们为什么不说中文") == "xn--ihqwcrb4cv8a8dqg056pqjye"
expect to_ascii("3年B組金八先生") == "xn--3B-ww4c5e180e575a65lsy2b"
