// Compares the package with the plain tagger on lists that overlap in many ways. Their places are
// then in many groups, which are searched differently.

import random
import tagrules { Tagger }
import ./authors { Author }
import ./helpers { pick }
import ./plain { Category, Clause, Near, Rule, Rules }

const list_count = 12

// Writes a choice of one or two lists, and returns their phrases.
fn choose_lists(edit author: Author) -> List<Text> {
  numbers = List.filled_by(author.rng.between(1, 2), _ => author.rng.below(list_count))
  author.text.add("({numbers.map(n => "l{n}").join(" or ")})")
  numbers.flat_map(n => author.lists[n])
}

fn nearby_lists(edit author: Author, keywords: Str) -> List<Near> {
  count = pick(edit author.rng, [0, 1, 1, 2, 8])
  List.filled_by(count, _ => author.neighbor(keywords, choose_lists))
}

test "lists that overlap in many ways give the plain tagger's report" (seed: u64) {
  set_time_limit(120s)
  var author = Author { rng: random.new(seed), words: List.filled_by(24, n => "w{n}") }
  phrases = List.filled_by(40, n => author.some_words(1 + n / 30).join(" "))
  author.lists = List.filled_by(list_count, _ => author.rng.sample(phrases, 24))
  for n, list in author.lists { author.text.add("list l{n} = \"{list.join("\", \"")}\" ") }

  author.text.add("category a \{ match ")
  clause = Clause {
    phrases: choose_lists(edit author),
    within: nearby_lists(edit author, "within"),
    unless: nearby_lists(edit author, "unless within"),
    sections: [],
  }

  rules = Rules {
    categories: [Category { path: "a", priority: 0, minimum: none }],
    rules: [Rule { path: "a", line: 1, weight: 1, clauses: [clause] }],
    exclusive: [],
  }

  sentences = List.filled_by(100, _ => author.some_words(author.rng.between(1, 3)))
  expect Tagger.parse("{author.text} }").with_cap(none).tag(sentences)
    == plain.tag(rules, sentences, cap: none)
}
