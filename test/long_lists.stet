// Tags texts whose 20,000 words are each in 200 lists, and checks how much memory that adds to what
// the rules themselves take.

import tagrules { Document, Tag, Tagger }
import unix

const word_count = 20_000
const list_count = 200
const most_added = 100_000_000

data Wrong { times: Int }
data TooLarge { times: Int, added_mb: Int }
data Unmeasured {}

fn peak() -> Int {
  :ok(_, _, bytes) = Process.resource_usage() else fail Unmeasured {}
  bytes
}

fn has_count(tag: Tag, count: Int) -> Bool {
  tag.evidence is [piece] and piece.matches.size == 100 and piece.count() == count
}

fn main() {
  var rules = "list base = {List.filled_by(word_count, n => "\"w{n}\"").join(", ")}\n"
  for n in 0..list_count {
    rules.add("list l{n} = base, \"q{n}\" category c{n} \{ match l{n} }\n")
  }

  tagger = Tagger.parse(rules)
  _ = tagger.tag(Document("w0").sentences)
  baseline = peak()

  words = List.filled_by(word_count, n => "w{n} ").join("")
  for times in 1..=8 {
    tags = tagger.tag(Document(words.repeat(times)).sentences).tags
    if tags.count(tag => has_count(tag, word_count * times)) != list_count { fail Wrong { times } }

    added = peak() - baseline
    if added > most_added { fail TooLarge { times, added_mb: added / 1_000_000 } }
  }
}
