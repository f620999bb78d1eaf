# tagrules
This Stet package assigns categories to documents, such as a support desk's tickets, by keyword rules that a person can read and fix. Rules are made of phrases, synonym lists, nearness, negating words and vetoes, in a hierarchy of categories. They can tell a document's sections apart, such as a mail's subject from what it quotes. Each answer says which rule matched where, and what nearly did. An index means that a document is only checked against the rules that it could satisfy.

## Tag a document
In an empty folder, create a program and add this package to it. Here the package's folder is `../tagrules`.

```sh
stet new . tool empty
stet add ../tagrules local/tagrules
```

Replace src/main.stet with this:

```stet
import local/tagrules { Document, Tagger }

const rules = `
  list negation = "not", "no", "don't"
  list refund = "refund", "money back"

  category billing {
    category refund priority 1 {
      match refund within 4 after ("want" or "need") unless within 5 after negation weight 3
      veto "refund policy"
    }
    category dispute { match "charged" within 3 of "twice" }
    exclusive refund, dispute
  }
  `

fn main() {
  tagger = Tagger.parse(rules)
  document = Document("I was charged twice. I want my money back!")
  report = tagger.tag(document.sentences)
  for tag in report.tags {
    Console.print("{tag.category}: {document.quote(tag.evidence[0].matches[0].span)}")
  }

  for miss in report.near_misses { Console.print("not {miss.category}: {miss.reason}") }
}
```

Then `stet run` prints:

```text
billing: money back
billing/refund: money back
not billing/dispute: outranked by billing/refund
```

demo/ is a longer example, which explains its tags for the tickets that you give it. In this package's folder, build it with `stet build demo/main.stet -o tmp/demo`, and try `tmp/demo "The app is down"`, or for a mail `tmp/demo --mail "Site down" "$(cat message.txt)"`.

## What you can rely on
Once the rules have been read and the text has been split, the report is **proved** to follow those rules, for any rules and any document:
- The index never changes the answer that checking every rule would give.
- A veto always blocks, a negated match never counts, and no category is assigned below its minimum.
- Two exclusive categories are never both assigned.
- Phrases and nearness never reach across a sentence boundary.
- Each tag and near miss has its true evidence, at the positions where its words are.

Reading a rule file, splitting text and mail, and deciding which tokens are the same word are **only tested**. A mistake there can still lose a veto or a negation. Speed, memory, a few details of a report and the absence of panics are only tested too. [What's proved](#whats-proved) and [What's only tested](#whats-only-tested) have the full lists.

## Writing rules
| Write | It means |
|-|-|
| `list NAME = "a", "b c", OTHER_LIST` | A synonym list. It goes outside any category, before it's used. |
| `category NAME priority 2 { … }` | A category, with its rules and the categories below it. The priority is 0 if it's left out. |
| `category NAME priority 2 minimum 3 { … }` | The same, but it's only assigned if its weight is at least 3. A minimum is a whole number from 1 to 4,294,967,295, and comes after any priority. |
| `match PATTERN weight 3` | Evidence for the category. The weight is 1 if it's left out. |
| `veto PATTERN` | If this matches anywhere that it looks, neither the category nor any below it is assigned. |
| `exclusive a, b/c` | At most one of these is assigned. Paths start from the category that the line is in. |
| `sections title, notes` | Declares names of sections, before they're used. `subject`, `body`, `quoted` and `signature` are always known. It goes outside any category. |
| `skip quoted, signature` | Only an `in` looks in these sections. It goes outside any category, and applies to the whole file, wherever it's written. Several add up. |
| `# …` | A comment. Line breaks mean nothing else, so a rule can run over several lines. |

In a pattern, A and B are each a `"quoted phrase"`, a list's name, or a choice such as `("bill" or invoices)`.

| Pattern | It matches |
|-|-|
| `A` | Wherever A is. |
| `A within 3 of B` | Wherever A has a B at most 3 tokens away in the same sentence. Adjacent words are 1 apart, and the two can't overlap. |
| `A within 3 before B`, `A within 3 after B` | The same, but A has to be on that side of B. |
| `A unless within 3 after B` | Wherever A is, except where a B is in reach. `of` and `before` work here too. |
| `A within 3 of B within 5 of C unless within 2 after D` | Where all of them hold. **Every distance is measured from A.** |
| `A within 3 of B in subject`, `A in (subject or body)` | Only in those sections. The `in` comes last, and an unknown name is refused. With no `in`, it looks in every section that isn't skipped. |
| `PATTERN and PATTERN` | If each matches somewhere in the document, in any sentence. Each part has its own `in`, or none. |

A shorter synonym can escape a negation. `("refund" or "full refund") unless within 1 after "no"` matches "no full refund", since "refund" is two words from "no".

Only a straight quote ends a phrase, so beware of an editor that curls them. `"refund”, “money back"` is accepted as the one phrase "refund money back", and matches neither "refund" nor "money back".

## How text is split
Documents and the phrases in rules are split in the same way, into sentences of tokens. If this way doesn't suit your text, give `Tagger.parse_with` your own tokenizer, and tag the tokens that it makes.

**Words and symbols are tokens, and punctuation is dropped,** apart from `#`, `%`, `&` and `@`. So "e-mail" also matches "e mail". In Chinese, Japanese, Thai, Lao, Khmer and Burmese, which have no spaces, each character is a token. So is a bullet such as ✔️, 1️⃣, ℹ️, ① or ❶, even with no space beside it.

**A sentence ends** at any mark that Unicode lists as ending one, such as a period or a question mark, at an ellipsis (…, ⋯ or ︙), or at a blank line. It doesn't end at a single line break. A period inside a word is part of it, as in "example.com" and "3.50", unless it's between a small letter and a capital, as in "refund.Also".

**Words match whatever their case,** and whether or not an apostrophe is curly. Accents count, nothing is stemmed and there are no wildcards, so put "refunds" in a list beside "refund".

**A phrase is refused if it begins or ends with punctuation that's dropped,** as ".NET", "Inc." and "refund*" do, since it would match without it. "C#", "C++", "5%" and "@acme" are fine. `parse_with` leaves that to your tokenizer.

This way of splitting has limits:
- **Phrases and negation cross a comma, and the lines of a form.** "I want a refund, policy number 123" has the phrase "refund policy", and "no" negates "No, cancel my account".
- **A sentence can end early,** and so cut off a negation. One ends at an abbreviation such as "Mr.", at the `?` in a link, at the period of ".NET" or "$.50", and at CR CR LF, which is a blank line. "Node.JS" is two sentences, so "node.js" doesn't match it.
- **A sentence can run on.** ❗, ❓, ⋮ and a line of `=` signs are symbols, and don't end one. The two dots ‥ and the Mongolian ellipsis ᠁ are just dropped.
- **A missing space can hide a word and the end of a sentence.** "123.Please" and "NO.Please" are each one word, as "scan1.PDF" is. So are two words around a period in a script that has no capitals, such as Korean.
- **A word with something attached is another word,** such as "site's", "l'annulation", "iPhone이", "refund¹", "500,502", a stretched Arabic word, or 👎 with a skin tone.
- **A few marks split a word.** Armenian's question mark does, and so does a soft hyphen or a word joiner beside an apostrophe.
- **The language isn't known.** Greek's `;`, Tibetan's `།` and a Thai space don't end a sentence. The Turkish İ and ı aren't paired with i and I, so "İADE" isn't "iade".
- **Full-width letters and signs aren't the same as ASCII ones.** "ＰＣ" isn't "PC", "５０％" loses its ％ and so is refused as a phrase, and "３．５０" is two sentences.
- **The flags of England, Scotland and Wales are all the same word** as 🏴.

## Sections
A document can be given as named sections, in order. Any name will do, and may repeat, and its case counts. Sentences are numbered through the whole document, and none runs from one section into the next. Words where a rule doesn't look make no match, veto or near miss, and take no place in its count or under the cap.

```stet
var article = SectionedDocument.new()
article.add("title", "Tides")
article.add("notes", "See the tables. They're old.")
report = tagger.tag_sections(article.sections)
```

For your own tokens, start from `Sections.new()`, `add` each section's name and sentences, and pass that to `tag_sections`. A `Document`, or any list of sentences that's passed to `tag`, is all `body`.

## Mail
```stet
import local/tagrules { SectionedDocument, Tagger }

const rules = `
  skip quoted, signature
  category refund {
    match "want a refund" unless within 1 after "not"
    match "refund" in subject weight 3
    veto "refund policy"
  }
  `

fn main() {
  message = "I want a refund.\n\nOn Monday, Acme wrote:\n> See our refund\n> policy."
  mail = SectionedDocument.mail("Refund", message)
  for tag in Tagger.parse(rules).tag_sections(mail.sections).tags {
    for evidence in tag.evidence {
      span = evidence.matches[0].span
      Console.print("{tag.category}: {mail.quote(span)}, in {mail.section_of(span.sentence)}")
    }
  }
}
```
```text
refund: want a refund, in body
refund: Refund, in subject
```

The subject comes first, as `subject`, and is split like any text. Each line of the message takes the first of these that fits, ignoring spaces and tabs at its ends:
1. A line that's just `-----Original Message-----`, and every line after it, is `quoted`.
2. A line that starts with `>` is `quoted`. So is one that ends with `wrote:`, if the next line that isn't empty starts with `>`.
3. A line that's just `--` starts a `signature`, which runs until the next quoted line or the end.
4. Any other line is `body`.

The `>` signs that start a line aren't tokens, so a phrase can wrap in a quotation, and a line with nothing else is blank. A sentence also ends wherever the section or the number of those signs changes. Nothing is skipped unless the rule file says so.

**These rules get some mail wrong.**
- **HTML and encodings aren't read.** Pass the decoded plain text, with no headers. A `<blockquote>` is `body`.
- **Only those English markers are known,** in just that case. "Acme a écrit :" is `body`, and so is all that follows "-----Ursprüngliche Nachricht-----", "Forwarded message" or a bare "From:" line, unless it has `>` signs.
- **A no-break space defeats a marker,** and text that came from HTML often has them. A `--` with one beside it starts no signature, and a `>` after one, or after a byte order mark, starts no quotation. Those lines are `body`, so they count in spite of `skip`.
- **A signature with no dashes is `body`,** as are "Sent from my phone" and a legal footer. A `--` that's only meant as a divider makes a signature of what follows, and a P.S. is part of the signature above it.
- **Wrapping can mislead.** If "On Monday, … wrote:" takes two lines, the first is `body`. So is the end of a quoted line that was wrapped without a `>`.
- **New words can be taken for a quotation:** a reply below `-----Original Message-----`, or a pasted command that starts with `>`. A line that a mailbox file has escaped as `>From` counts as quoted too.
- **A reply's subject still counts.** "Re: Refund" matches `"refund" in subject`, even on a thank-you.

## How categories are chosen
1. A category's evidence is the `match` rules that matched in it or below it, apart from those that a veto blocks. Its weight is the sum of their weights, with each rule counted once.
2. A category with evidence is assigned, unless it weighs less than its minimum, its parent isn't assigned, or it loses to an exclusive rival.
3. Between rivals, the higher priority wins, then the greater weight, and then the one that was declared first. A category that has lost defeats nothing else.

Exclusive groups may overlap, and may cross branches. A file is refused if they're circular, so that a category's parent would depend on a contest that the category is part of.

## Weak clues
One matching rule is enough for a category, unless it gives a minimum.

```text
category outage priority 1 minimum 3 {
  match "down" weight 3
  match "slow"
  match "timeout" weight 2
}
category question { match "how do I" }
exclusive outage, question
```

"The site is down" is an outage, and so is "It's slow, and then I get a timeout". "Slow, slow, slow" isn't, since a rule only counts once. "How do I fix a timeout?" is a question, and outage is a near miss that's `too light, with weight 2 and minimum 3`.

- A category with some evidence, but too little, is always reported as too light, even if it would also have been outranked or lost its parent. A vetoed one is still vetoed, and one whose only evidence is negated is still negated.
- It outranks nothing, but its evidence still counts for the categories above it.
- A minimum is that category's own, so those below it needn't reach it. But a tag always comes with its parent, so nothing is assigned below a category that's too light.

## The calls
| Call | What it does |
|-|-|
| `Tagger.parse(rules)` | Reads and indexes the rules, or fails with a `RuleError` that has a message, a line and a column. |
| `Tagger.parse_with(rules, split)` | The same, for your own tokenizer or stemmer. `split` turns a text into sentences of tokens. |
| `tagger.with_cap(cap)` | Returns a tagger with another cap on the matches that are listed, of at least 1, or with no cap for `none`. `Cap.of(n)` checks a number from outside. |
| `tagger.tag(sentences)` | Returns a `Report` for a list of sentences, each a list of tokens. |
| `tagger.tag_sections(sections)` | The same, for a document's `Sections`. |
| `tagger.categories()` | Lists every category's path. |
| `report.tags` | Each assigned `category`, with its `weight` and `evidence`. `report.categories()` and `report.has(path)` are shortcuts. |
| `report.near_misses` | Each `category` that nearly was, with its `evidence` and a `reason`: `vetoed` with the vetoes' own evidence, `negated`, `too_light` with its weight and its minimum, `outranked` with the winner, or `parent_lost`. |
| `Document(text)` | Splits text into `sentences`. `quote(span)` and `byte_range(span)` find a span in the text again, and panic if the document has no such span. |
| `SectionedDocument.new()`, `SectionedDocument.mail(subject, message)` | A document that's split into `sections`. `add(name, text)` adds one. `quote(span)` and `byte_range(span)` work within `text_of(sentence)`, which is the text that you gave for it. For a mail, that's the subject or the whole message. |
| `Sections.new()` | Sections of your own tokens. `add(name, sentences)` adds one, and `sentences` has them all. |
| `section_of(sentence)` | The name of a sentence's section, on any of those three. It panics if there's no such sentence. |

A piece of `Evidence` has a rule's `category`, its `line` in the rule file, its `matches`, and their `count()`. A `Match` has a `span`, the `nearby` spans that met its `within`s, and the span that it was `negated_by`, if any. A `Span` is the tokens `start..end` of one `sentence`, all counted from 0.

**Matches are capped at 100.** A piece of evidence lists the first 100 matches of each part of its rule's `and`, in tags, near misses and vetoes alike. Its `count()` is how many it would list with no cap, and `left_out` is how many of those are missing. The cap changes nothing else in a report. To highlight every hit, use `Tagger.parse(rules).with_cap(none)`.

## What a document can cost
To keep time and memory low:
- **Limit the size of documents that strangers send.** Count skipped sections too, since they're still split and searched.
- **Keep a cap for those documents.** With no cap, every match of every rule is kept. If 200 vetoes share a word that a mail has 80,000 times, that takes 2.5 GB.
- **Put a long choice in a `list`,** and don't write it out with `or`.

Ordinary use is cheap. With 50,000 rules, parsing takes about 0.3 s, and a ticket of 100 words about 20 µs. A sentence of a million words takes about 0.5 s. Long lists take memory to parse, which is 340 MB for 200 lists of the same 20,000 words.

Under a cap, memory doesn't grow with a document's size times the number of rules or lists that share its words, however often each comes. A mail that has one word 80,000 times takes under 30 MB, even if 200 vetoes or 200 lists share that word. If 200 lists share 20,000 words, a text that has each from one to eight times hardly raises the peak that parsing reached.

The table has the exceptions, and the other worst costs. Each was measured under the cap of 100, on a document of at most 1 MB that was written to hurt.

| What grows | Measured |
|-|-|
| Memory grows with the number of tokens. | A million `$` signs take 160 MB with one rule for `"$"`. A 1 MB mail that changes section on every line takes 180 MB. |
| Memory grows if a word is in a few lists, or in lists of very different sizes. | A million `$` signs take 370 MB if `"$"` is in four lists, and 420 MB if it's in five that have from 2 to 10,000 of the document's words. With 200 lists of about the same size, they take just 160 MB. |
| Memory grows if an `or` joins lists that share a word. | A million `$` signs take 630 MB under a choice of four lists that each have `"$"`. They take 730 MB under a choice of five that have from 2 to 10,000 of the document's words. |
| Memory grows by about 20 bytes for each different word in each of its lists, if no two words are in just the same lists. The rule file bounds this, and repeating a word adds nothing. | 20,000 words that are each in a different set of over 200 lists take 90 MB. Parsing those lists takes 370 MB. |
| Memory grows with the tokens times the different phrases that match from one token. Such phrases begin with one another, so there are no more of them than the longest has words. | A million `$` signs take 1 GB with ten rules, for `"$"`, `"$$"` and so on. One word 80,000 times takes 1.5 GB with 200 rules, for that word once, twice and so on. |
| A report grows with the cap times its pieces of evidence. A tag repeats the evidence below it, and a near miss repeats the vetoes above it. | 200 vetoes above 200 near misses take 340 MB, once each has 100 matches. |
| Time grows with the tokens times the rules that share them, since every match is counted. | 200 rules that each have a `within` and an `unless` take 3 s on 80,000 matches each, and 50 s on a million. |
| Time grows with a rule's matches times the size of a choice that's written with `or` after `within`. | On a million matches, 200 rules with a choice of 100 words take 250 s, against 8 s with a list. One rule with a choice of 5,000 words takes 64 s. |
| The time to search a list grows with the number of ways that it overlaps other lists of its size. Only words that are in over four lists count. | Say that ten lists each have `"$"` and half of 5,000 words. On 850,000 matches, a rule with a `within` for five of the lists takes 9 s and 370 MB, and one for four takes 1 s. If twenty lists each have half of 20,000 words, 20,000 rules that match once or twice take 0.8 s. |

## What's proved
These are proved of the `Report` that `tagger.tag` or `tagger.tag_sections` returns, for any rules and document, under any cap and with none. The claims are in tagrules.stet, where `is_as_promised` lists the main ones, in the terms of src/meaning.stet and src/report_spec.stet.
- **The index never changes the answer.** The report is what checking every rule would give. A rule is only tried if the document has the words that it requires.
- **A category is assigned exactly when it should be:** it has evidence, it reaches any minimum that it has, its parent is assigned, and no assigned rival outranks it by priority, then weight, then order. So a child never comes without its parent.
- **No category is ever assigned with less weight than its minimum.** One that has evidence, but too little, is reported as too light and for no other reason, with its true weight and minimum. It outranks nothing, and its evidence still counts above it.
- **Two exclusive categories are never both assigned.**
- **A veto always blocks.** Nothing at or below it is assigned, and the rules there add no weight above it.
- **A negated match never counts,** as evidence or as a veto.
- **A tag has its true weight and evidence.** There's one piece of evidence for each rule that adds to its weight, in the order of the rules, with that rule's category and line.
- **Positions are real.** A match's span holds one of its rule's phrases. It has a `nearby` span for each `within`, in order. Those spans, and any `negated_by` span, are the nearest that hold the right words, in reach and on the right side.
- **Phrases and nearness never reach across a sentence boundary.** A phrase is found exactly where its tokens are in a row in one sentence, and the nearby and negating words of a match are in that sentence.
- **A match is only left out where the cap says so.** For each part of an `and` in turn, evidence lists its first matches in the document's order, once each, and as many as the cap allows. Negated matches are only listed if that part has no others. `count()` is how many it would list with no cap.
- **The cap changes no tag, weight or count,** nor which rules are evidence. A tagger starts with a cap of 100, and `with_cap` changes only that.
- **Each part of a rule looks just where it should:** in the sections that its `in` names, or else in those that aren't skipped. Its matches, counts and near misses come from those sections alone.
- **Words where a rule doesn't look never change what it finds.** Swap each sentence there for any other, and the rule matches, is negated or misses as before, with the same places and count.
- **Near misses are true, and none is left out.** An unassigned category is a near miss exactly when it has evidence, or one of its own `match` rules was blocked by a veto or negated. Each has the true reason and evidence, and a vetoed one has every veto that matched on it or above it.
- **Tags and near misses are each in the order that their categories were declared,** and no category is listed twice.

These are proved of documents:
- **A span's bytes have its words at both ends.** In a `Document` or a `SectionedDocument`, the text has the span's first token where `byte_range` starts, and its last token where it ends. If a word is in the text more than once, pointing to the right one is only tested.
- **No sentence has words from two sections.** Adding a section adds just its own sentences, under its name, and changes no earlier one. A mail starts with its subject's sentences. Its message is divided into runs of lines, and each sentence comes from one run and has that run's section. Finding those runs is only tested.

Where the proofs stop:
- They start once the rule file has been read, and the text split into sections, sentences and tokens. Those steps are only tested, and so is deciding which tokens are the same word. A mistake there can still lose a veto or a negation.
- They cover calls that return. That parsing, splitting and tagging don't panic is only tested.

## What's checked at run time
The proofs rely on holding a parent's contest before its child's, and rivals' together. That order is checked each time rules are parsed.

## What's only tested
These parts have tests but no proofs:
- **Reading a rule file,** which includes its weights, priorities, minimums and distances, what each phrase, list, `exclusive`, `in` and `skip` stands for, each rule's line, and which files are refused.
- **Splitting text** into sentences and tokens, and ignoring case, apostrophes and how an accent is encoded.
- **Splitting a mail:** which section each line is in, where its `>` signs end, and that none of its words is lost.
- **Details of a report:** which of two equally near words is given, which of several `unless` parts or winning rivals is named, that a category's vetoes come in order and once each, and that none of those depends on the cap, or on words where the rule doesn't look. So are `report.has`, `report.categories` and `quote`.
- **Speed,** by test/scale.stet, which checks the answers to large inputs, and fails if one takes over 20 s. test/splitting.stet repeats each pair of many kinds of character, and fails if 200 KB of one takes a second.
- **Memory.** test/memory.stet fails if a mail of 80,000 words takes 200 MB, with 200 rules or lists that share its word. tests/memory.tests does the like with a tighter limit, on drawn rules and lists of each kind, and on words that come from once to thousands of times. test/long_lists.stet fails if 20,000 words that are in 200 lists add 100 MB.

tests/agreement.tests compares whole reports on random rule files with a plain tagger that checks every rule at every position. It does so on ready-made tokens, with and without sections and minimums, under several caps and none, and on ordinary text in varied case and punctuation, where each reported span also has to be the bytes that its words were typed at. tests/scattered.tests does the like for lists that overlap in many ways. tests/any_text.tests checks on arbitrary text that a phrase is refused or matches a document made of it, that one apostrophe or ellipsis can stand for another, that a bullet hides no word, and that a sentence ends whatever is on either side. tests/any_mail.tests compares the sentences, sections and bytes of random mail with a plain splitter's. src/tokens.tests goes through Unicode's punctuation, cased letters and scripts without spaces.

To check all of this, run `stet prove --thorough` and then `stet test --thorough --scripts` in this package's folder.
