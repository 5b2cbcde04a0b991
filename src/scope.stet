// A site's scope rules, which say which of its addresses are wanted.
import glob
import json { Json }
import ./address

pub type Action = include | exclude

// In both kinds of pattern, * stands for any text, and nothing else is special.
const in_host_pattern = ascii_set("abcdefghijklmnopqrstuvwxyz0123456789-_.*")

pub type HostPattern = Text
  where 1 <= it.size <= 253 and it.skip(0, in_host_pattern) == it.size,
    "must be a lower-case ASCII host name, in which * stands for any text"

pub type PathPattern = Text
  where it.size <= 200 and (it.starts_with("/") or it.starts_with("*")),
    "must begin with / or *, and have at most 200 bytes"

// `path` is matched against the whole of the path and the query.
pub data Rule is Json { action: Action, host: HostPattern = "*", path: PathPattern = "*" }

pub type Rules = List<Rule> where it.size <= 100, "must have at most 100 rules"

// The rules with their patterns spelled as normalized addresses are, ready to test many of those.
pub type Scope { rules: List<Prepared> }

data Prepared { action: Action, host: Text, target: Text }

pub fn Scope.new(rules: [Rule]) -> Scope {
  Scope {
    rules: rules.map(rule => Prepared {
      action: rule.action,
      host: rule.host,
      target: address.normalize_escapes(rule.path).replace("?", "\\?"),
    }),
  }
}

// The first rule that matches decides. An address that matches none is in scope.
pub fn Scope.allows(self, url: Str) -> Bool {
  parts = address.split(url)
  first = @rules.first_where(rule => {
    glob.matches_wildcard(rule.host, parts.host)
      and glob.matches_wildcard(rule.target, parts.target)
  })

  first?.action != :exclude
}
