test "with no rules, the whole site is in scope" {
  expect Scope([]).allows("http://a.old.example/b?c")
}

test "the first rule that matches decides" {
  scope = Scope([
    Rule { action: :exclude, path: "*action=edit*" },
    Rule { action: :include, path: "/wiki/*" },
    Rule { action: :include, host: "img*.old.example" },
    Rule { action: :exclude },
  ])

  expect scope.allows(each("http://old.example/wiki/Tea", "https://img2.old.example:8443/a.png"))
  expect not scope.allows(
    each(
      "http://old.example/wiki/Tea?action=edit",
      "http://old.example/wiki",
      "http://old.example/shop/wiki/",
    )
  )
}

test "a pattern matches however it's escaped, and its ? is only a ?" {
  scope = Scope([Rule { action: :exclude, path: "/%7eann/café?*" }])
  expect not scope.allows("http://old.example/~ann/caf%C3%A9?a")
  expect scope.allows("http://old.example/~ann/caf%C3%A9s")
}

test "a pattern that could never match is refused" {
  written = each(`"path":"wiki/*"`, `"path":""`, `"host":"Old.example"`, `"host":"old.example/a"`)
  expect json.try_decode<Rule>(`{"action":"exclude",` + written + "}") is none
}
