fn shown(text: Str) -> Text { pieces(text).join("|") }

test "an apostrophe, a period or a comma can be inside a word" {
  word = each("don't", "don’t", "example.com", "U.S.A", "1,000.50", "a_b", "re\u{ad}fund", "हिन्दी")
  expect shown("'{word}'.") == "'|{word}|'|."
}

test "a missing space doesn't hide a word" {
  expect shown("refund.Also,no:refund") == "refund|.|Also|,|no|:|refund"
}

test "each character of a script without spaces stands alone" {
  expect shown("PCサーバー2台") == "PC|サ|ー|バ|ー|2|台"
}

test "the pieces make up the text" (text: Text) { expect pieces(text).join("") == text }
