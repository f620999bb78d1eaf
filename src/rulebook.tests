import /tests/helpers { refusal }

test "categories nest, and each rule knows its category and its line" {
  text = `
    exclusive billing/refund, spam
    category billing {
      category refund priority -2 {
        match "refund" weight 3
      }
      veto "test"
    }
    category spam { match "winner" }
    `

  book = parse(text, :standard)
  expect book.contests.hierarchy.categories == [
    Category { path: "billing" },
    Category { path: "billing/refund", parent: 0, priority: -2 },
    Category { path: "spam" },
  ]

  expect book.rules == [
    Rule { category: 1, line: 4, effect: :adds_weight(3) },
    Rule { category: 0, line: 6, effect: :vetoes },
    Rule { category: 2, line: 8, effect: :adds_weight(1) },
  ]
}

test "a file may be empty, and a name may be in any script" {
  expect refusal(each("", "# nothing yet", `category धनवापसी { category match {} }`)) == "accepted"
}

test "a byte order mark is skipped" { expect refusal("\u{feff}category a \{}") == "accepted" }

test "a comment ends at a carriage return" {
  book = parse("category a \{ match \"a\" # Not for tests:\rveto \"test\"\n}", :standard)
  expect book.rules.map(rule => rule.effect) == [:adds_weight(1), :vetoes]
}

test "a phrase can't contain any kind of line break" {
  expect refusal("category a \{\r match \"a{each("\n", "\r\n", "\r")}b\" }")
    == "2:8: this quote isn't closed on its line"
}

test "a statement in the wrong place is refused" {
  expect refusal(`match "a"`)
    == "1:1: expected `list`, `sections`, `skip`, `category` or `exclusive`"
  expect refusal("category a \{\n  veto \"a\" weight 2 }")
    == "2:12: expected `match`, `veto`, `category`, `exclusive` or `}`"

  expect refusal(`category a { category b { }`) == "1:28: expected `}` to close a"
  expect refusal(`category a {} category a {}`) == "1:24: there's already a category named a"
}

test "a number out of range is refused" {
  expect refusal("category a \{ match \"a\" weight {each("0", "-1", "4294967296", "x")} }")
    == "1:31: expected a weight from 1 to 4294967295"

  expect refusal(`category a priority 9223372036854775808 {}`) == "1:21: expected a whole number"
}

test "a minimum comes after any priority, and is that category's own" {
  text = `category a priority 2 minimum 4294967295 { category b {} } category c minimum 1{}`
  expect parse(text, :standard).contests.hierarchy.categories == [
    Category { path: "a", priority: 2, minimum: 4_294_967_295 },
    Category { path: "a/b", parent: 0 },
    Category { path: "c", minimum: 1 },
  ]

  expect refusal("category a minimum 2 {each("priority 1", "minimum 3")} \{ }")
    == "1:22: expected `\{`"
}

test "any other minimum is refused, at that number" {
  number = each("0", "4294967296", "99999999999999999999", "-1", "+1", "2.5", "1,000", "3x")
  expect refusal("category a minimum {number} \{ }")
    == "1:20: expected a minimum from 1 to 4294967295"

  expect refusal(`category a minimum { }`) == "1:20: expected a minimum from 1 to 4294967295"
}

test "a weight with a fraction is refused at its period" {
  expect refusal(`category a { match "x" weight 2.5 }`)
    == "1:32: expected `match`, `veto`, `category`, `exclusive` or `}`"
}

test "an exclusive names different categories, from where it stands" {
  tree = `category a { category x {} category y {} exclusive x, y } category b {}`
  expect refusal("{tree}\nexclusive a/x, b") == "accepted"
  expect refusal("{tree}\nexclusive x, b") == "2:11: there's no category named x"
  expect refusal("{tree}\nexclusive b, b") == "2:14: b is named twice"
  expect refusal("{tree}\nexclusive a b")
    == "2:11: `exclusive` needs two or more categories, with commas between them"

  expect refusal("{tree}\nexclusive a, a/x")
    == "2:11: this `exclusive` is circular: a/x and its parent would each have to be decided first"
}

test "a section is declared outside any category, before it's used, and as often as you like" {
  rule = `category a { match "x" in notes }`
  expect refusal("sections title, notes, body sections notes {rule}") == "accepted"
  expect refusal("{rule} sections notes") == "1:27: no section named notes is declared before this"
  expect refusal(`category a { match "x" in subjet }`)
    == "1:27: no section named subjet is declared before this"

  expect refusal(`sections title,`) == "1:16: expected a name for the section"
  expect refusal(`category a { sections notes }`)
    == "1:14: expected `match`, `veto`, `category`, `exclusive` or `}`"
}

test "a `skip` names known sections, outside any category" {
  expect refusal(`skip Quoted`) == "1:6: no section named Quoted is declared before this"
  expect refusal(`skip body, notes sections notes`)
    == "1:12: no section named notes is declared before this"

  expect refusal(`category a { skip quoted }`)
    == "1:14: expected `match`, `veto`, `category`, `exclusive` or `}`"
}
