# tagrules
Assigns categories to documents by keyword rules that a person can read and fix. Rules are made of phrases, synonym lists, nearness, negating words and vetoes, in a hierarchy of categories. Each answer says which rule matched where, and what nearly did. An index means that a document is only checked against the rules that it could satisfy.

Add it to a Stet program with `stet add DIR local/tagrules`, where DIR is this folder.

```stet
import local/tagrules { Document, Tagger }

const rules = `
  list negation = "not", "no", "don't"
  list refund = "refund", "money back"

  category billing {
    category refund priority 1 {
      match refund within 4 after ("want" or "need") unless within 5 after negation weight 3
      veto "refund policy"
    }
    category dispute { match "charged" within 3 of "twice" }
    exclusive refund, dispute
  }
  `

fn main() {
  tagger = Tagger.parse(rules)
  document = Document("I was charged twice. I want my money back!")
  report = tagger.tag(document.sentences)
  for tag in report.tags {
    Console.print("{tag.category}: {document.quote(tag.evidence[0].matches[0].span)}")
  }

  for miss in report.near_misses { Console.print("not {miss.category}: {miss.reason}") }
}
```
```text
billing: money back
billing/refund: money back
not billing/dispute: outranked by billing/refund
```

demo/ is a longer example, which explains its tags for the tickets that you give it. Build it with `stet build demo/main.stet -o tmp/demo`, and try `tmp/demo "The app is down"`.

## Writing rules
| Write | It means |
|-|-|
| `list NAME = "a", "b c", OTHER_LIST` | A synonym list. It goes outside any category, before it's used. |
| `category NAME priority 2 { … }` | A category, with its rules and the categories below it. The priority is 0 if it's left out. |
| `match PATTERN weight 3` | Evidence for the category. The weight is 1 if it's left out. |
| `veto PATTERN` | If this matches anywhere in the document, neither the category nor any below it is assigned. |
| `exclusive a, b/c` | At most one of these is assigned. Paths start from the category that the line is in. |
| `# …` | A comment. Line breaks mean nothing else, so a rule can run over several lines. |

In a pattern, A and B are each a `"quoted phrase"`, a list's name, or a choice such as `("bill" or invoices)`.

| Pattern | It matches |
|-|-|
| `A` | Wherever A is. |
| `A within 3 of B` | Wherever A has a B at most 3 tokens away in the same sentence. Adjacent words are 1 apart, and the two can't overlap. |
| `A within 3 before B`, `A within 3 after B` | The same, but A has to be on that side of B. |
| `A unless within 3 after B` | Wherever A is, except where a B is in reach. `of` and `before` work here too. |
| `A within 3 of B within 5 of C unless within 2 after D` | Where all of them hold. **Every distance is measured from A.** |
| `PATTERN and PATTERN` | If each matches somewhere in the document, in any sentence. |

Words match whatever their case, and whether or not an apostrophe is curly. Accents count, and nothing is stemmed, so put "refunds" in a list beside "refund".

## How categories are chosen
1. A category's evidence is the `match` rules that matched in it or below it, apart from those that a veto blocks. Its weight is the sum of their weights, with each rule counted once.
2. A category with evidence is assigned, unless its parent isn't or it loses to an exclusive rival.
3. Between rivals, the higher priority wins, then the greater weight, and then the one that was declared first. A category that has lost defeats nothing else.

Exclusive groups may overlap, and may cross branches. A file is refused if they're circular, so that a category's parent would depend on a contest that the category is part of.

## The calls
| Call | What it does |
|-|-|
| `Tagger.parse(rules)` | Reads and indexes the rules, or fails with a `RuleError` that has a message, a line and a column. |
| `Tagger.parse_with(rules, split)` | The same, for your own tokenizer or stemmer. `split` turns a text into sentences of tokens. |
| `tagger.tag(sentences)` | Returns a `Report` for a list of sentences, each a list of tokens. |
| `tagger.categories()` | Lists every category's path. |
| `report.tags` | Each assigned `category`, with its `weight` and `evidence`. `report.categories()` and `report.has(path)` are shortcuts. |
| `report.near_misses` | Each `category` that nearly was, with its `evidence` and a `reason`: `vetoed` with the vetoes' own evidence, `negated`, `outranked` with the winner, or `parent_lost`. |
| `Document(text)` | Splits text into `sentences`. `quote(span)` and `byte_range(span)` find a span in the text again. |

A piece of `Evidence` has a rule's `category`, its `line` in the rule file, and its `matches`. A `Match` has a `span`, the `nearby` spans that met its `within`s, and the span that it was `negated_by`, if any. A `Span` is the tokens `start..end` of one `sentence`, all counted from 0.

`Document` keeps words and symbols, and drops punctuation. It ends a sentence at a period, a question mark or the like, or at a blank line, but not at a single line break. It doesn't know abbreviations, so "Mr." ends a sentence, but "example.com" and "3.50" are one word each. In scripts that have no spaces, such as Chinese and Thai, each character is a token. If that doesn't suit your text, use `parse_with` and pass your own tokens.

With 50,000 rules, parsing takes about 0.3 s, and a ticket of 100 words about 20 µs. A sentence of a million words takes about 0.5 s. A report lists every match of every rule that matched, so limit the size of documents that strangers send.

## What's proved
These hold for every call that returns. Each is about one stage of `tag`.
- **The index never changes the answer.** It gives just the outcomes that checking each rule in turn would, in the same order, and it only checks rules whose required terms are all in the document.
- **Nothing reaches across a sentence boundary.** A phrase is found exactly where its tokens are in a row in one sentence, and the nearby and negating words of a match are in that sentence.
- **A negated match never counts.** A rule matches exactly when each of its parts has a place with all its nearby words in reach and no negating word, and each match that it then reports is such a place.
- **A veto always blocks.** A category that's vetoed, or is below one that is, gets no weight and enters no contest. Any other's weight is the sum of the unblocked rules in it and below it.
- **At most one exclusive category is assigned.** A category is only assigned with its parent. One that has evidence only loses with its parent, or to an assigned rival that outranks it by priority, then weight, then order. This relies on the order in which contests are held, which is checked each time rules are parsed.

## What's only tested
- Reading a rule file, splitting text, and ignoring case.
- Passing one stage's results to the next, and building the report, with its near misses.
- That a rule reports all of its matches, and the nearest of several nearby words.

Apart from splitting text and ignoring case, which have tests of their own, those are compared on random rule files with a plain tagger that checks every rule at every position (tests/).
