fn shown(text: Str) -> Text { pieces(text).join("|") }

test "an apostrophe, a period or a comma can be inside a word" {
  word = each("don't", "don’t", "example.com", "U.S.A", "1,000.50", "a_b", "re\u{ad}fund", "हिन्दी")
  expect shown("'{word}'.") == "'|{word}|'|."
}

test "a missing space doesn't hide a word" {
  expect shown("refund.Also,no:refund") == "refund|.|Also|,|no|:|refund"
}

test "each character of a script without spaces stands alone" {
  expect shown("PCサーバー2台") == "PC|サ|ー|バ|ー|2|台"
}

test "the pieces make up the text" (text: Text) { expect pieces(text).join("") == text }

test "a word is the same however it's typed, but its accents count" {
  expect word_key(each("DON'T", "Don’t", "don‘t", "donʼt", "do\u{ad}n't")) == "don't"
  expect word_key(each("CAFÉ", "cafe\u{301}")) == word_key("café")
  expect word_key(each("ŉ", "ʼN")) == "'n"
  expect word_key("café") != word_key("cafe")
}
