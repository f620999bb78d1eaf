// Compares the package with the plain tagger on lists that overlap in many ways. Their places are
// then in many groups, which are searched differently.

import random { Rng }
import tagrules { Tagger }
import ./plain { Category, Clause, Near, Rule, Rules }

const list_count = 12

fn some_words(edit rng: Rng, count: Int) -> List<Text> {
  List.filled_by(count, _ => "w{rng.below(24)}")
}

// Writes a choice of one or two lists, and returns their phrases.
fn choice(edit rng: Rng, edit file: Text, lists: [List<Text>]) -> List<Text> {
  numbers = List.filled_by(rng.between(1, 2), _ => rng.below(list_count))
  file.add("({numbers.map(n => "l{n}").join(" or ")})")
  numbers.flat_map(n => lists[n])
}

fn neighbors(edit rng: Rng, edit file: Text, lists: [List<Text>], keywords: Str) -> List<Near> {
  List.filled_by([0, 1, 1, 2, 8][rng.below(5)], _ => {
    distance = rng.between(1, 4)
    side = ["of", "before", "after"][rng.below(3)]
    file.add(" {keywords} {distance} {side} ")
    Near { distance, side, phrases: choice(edit rng, edit file, lists) }
  })
}

test "lists that overlap in many ways give the plain tagger's report" (seed: u64) {
  set_time_limit(120s)
  var rng = random.new(seed), file = ""
  phrases = List.filled_by(40, n => some_words(edit rng, 1 + n / 30).join(" "))
  lists = List.filled_by(list_count, _ => rng.sample(phrases, 24))
  for n, list in lists { file.add("list l{n} = \"{list.join("\", \"")}\" ") }

  file.add("category a \{ match ")
  clause = Clause {
    phrases: choice(edit rng, edit file, lists),
    within: neighbors(edit rng, edit file, lists, "within"),
    unless: neighbors(edit rng, edit file, lists, "unless within"),
    sections: [],
  }

  rules = Rules {
    categories: [Category { path: "a", priority: 0, minimum: none }],
    rules: [Rule { path: "a", line: 1, weight: 1, clauses: [clause] }],
    exclusive: [],
  }

  sentences = List.filled_by(100, _ => some_words(edit rng, rng.between(1, 3)))
  expect Tagger.parse("{file} }").with_cap(none).tag(sentences)
    == plain.tag(rules, sentences, cap: none)
}
