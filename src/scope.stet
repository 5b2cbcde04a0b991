// A site's scope rules, which say which of its addresses are wanted.
import glob
import json { Json }
import ./address

pub type Action = include | exclude

// In both kinds of pattern, * stands for any text, and nothing else is special.
const in_host_pattern = ascii_set("abcdefghijklmnopqrstuvwxyz0123456789-_.*")

pub type HostPattern = Text
  where 1 <= it.size <= 253 and it.skip(0, in_host_pattern) == it.size,
    "must be a lower-case ASCII host name, in which * stands for any text"

pub type PathPattern = Text
  where it.size <= 200 and (it.starts_with("/") or it.starts_with("*")),
    "must begin with / or *, and have at most 200 bytes"

// `path` is matched against the whole of the path and the query.
pub data Rule is Json { action: Action, host: HostPattern = "*", path: PathPattern = "*" }

pub type Rules = List<Rule> where it.size <= 100, "must have at most 100 rules"

// The first rule that matches decides. An address that matches none is in scope.
pub spec fn includes(rules: [Rule], url: Text) -> Bool {
  opaque

  first = rules.find_where(rule => rule.matches(url)) else return true
  rules[first].action is :include
}

// The store's proofs need this to have a value even if a call doesn't return.
spec fn Rule.matches(self, url: Text) -> Bool {
  if @prepared() returns patterns
      and address.split(url) returns parts
      and patterns.fit(parts) returns is_match {
    is_match
  }
}

// A rule with its patterns spelled as normalized addresses are.
data Prepared { action: Action, host: Text, target: Text }

fn Rule.prepared(self) -> Prepared {
  claim result.action == @action

  Prepared {
    action: @action,
    host: @host,
    target: address.normalize_escapes(@path).replace("?", "\\?"),
  }
}

fn Prepared.fit(self, parts: address.Parts) -> Bool {
  claim never panics
  claim terminates

  glob.matches_wildcard(@host, parts.host) and glob.matches_wildcard(@target, parts.target)
}

// The rules of `source`, ready to test many addresses.
pub type Scope { pub readonly source: ProofOnly<List<Rule>>, rules: List<Prepared> }
  claim @rules.size == @source.size
  claim every i in 0..@rules.size {
    @source[i].prepared() returns _ and @rules[i] == @source[i].prepared()
  }

pub fn Scope.new(rules: [Rule]) -> Scope {
  claim result.source == rules

  Scope { source: proof_only(rules), rules: rules.map(rule => rule.prepared()) }
}

pub fn Scope.allows(self, url: Str) -> Bool {
  claim result == includes(@source, url)

  parts = address.split(url)
  @rules.first_where(rule => rule.fit(parts))?.action != :exclude
}
