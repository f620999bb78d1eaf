# Reviews

## 2027-01-07, after minimums
Four bugs were seen, none of them in minimums. All figures are from an optimized build, under the cap of 100.

### What was tried
- Whole reports against a model written afresh from README.md, on 10,400 mails under random rules with minimums, vetoes, nesting, rivals and sections. Tags, weights and reasons all agreed.
- The edges of `minimum`, priorities and distances, and 3,000 damaged rule files. Each was read or refused, with no panic.
- Every Unicode character beside a word, 300,000 random awkward mails, and about 100 texts and mails by hand. Nothing panicked.
- 1 MB of each of 27 awkward characters or lines, 100,000 rivals in a chain, a star and across branches, and 2,000 levels of categories. Each took under a second.
- The same rules written in two ways, and the same words repeated more or less often, to compare time and memory.

### Bugs, worst first
**1. An emoji such as 1️⃣ or ℹ️ hides the word right after it, even a negating word or a veto.** These use the demo's rules.

| Text | Right answer | The program gave |
|-|-|-|
| `1️⃣Don't cancel my account` | `leaving` is negated | `leaving` is assigned, with weight 3 |
| `ℹ️Scheduled maintenance: the site is down` | `outage` is vetoed | `outage` is assigned |
| `1️⃣Cancel my account` | `leaving` is assigned | no tag and no near miss |

The right answers are what it gives with ✔️ or ⚠️ in that place. People use all of these as bullets, and no reader would take "1️⃣Don't" for one word, but that's the token. 1️⃣ is U+0031 U+FE0F U+20E3, and ℹ️ is U+2139 U+FE0F. `①Refund` and a footnote's `refund¹` also miss a rule for "refund".

**2. Memory still grows with a document's size times the lists that share its words.** The rules are `list base = "w0", …, "w19999"`, and for N from 0 to 199, `list lN = base, "qN" category cN { match lN }`. That's 179 KB. The document is `w0 w1 … w19999`, some number of times.

| Document | Peak, with 50 lists | With 200 lists |
|-|-|-|
| Just `w0`, so the cost of parsing | 87 MB | 326 MB |
| Twice | 179 MB | 682 MB |
| Four times: 80,000 words, 515 KB | 331 MB | 1,256 MB |
| Five times | 87 MB | 326 MB |

Four times should cost no more than five times does. Rule 9 in NOTES.md and "What a document can cost" in README.md both say that this growth doesn't happen, and no row of README.md's table covers it. With a base of 5,000 words and 200 lists, a document of 115 KB raises the peak from 83 MB to 317 MB.

**3. A choice written with `or` takes minutes where the same words in a list take seconds.** The rules are 200 of `category cN { match "x" unless within 3 after ("w0" or … or "w99") }`. The document is `w0 … w99` and then `x` 499,000 times, which is under 1 MB. It took 106 s. With those words in a `list`, the same rules took 3.3 s. One rule with a choice of 5,000 took 26 s, against 0.07 s, and 200 rules with a choice of ten took 11 s, against 2.3 s. The two ways mean the same, and README.md's table of the worst costs doesn't have the size of a choice. It takes a document that repeats a rule's word very often, such as a log or a hostile mail.

**4. The flags of England, Scotland and Wales are one word.** A rule for Scotland's flag (U+1F3F4, the tag letters `gbsct`, U+E007F) matches England's, Wales's and a plain 🏴. It should match none of them, since they're different symbols to any reader. This is minor.

### For the owner to decide
Each of these follows README.md or NOTES.md, or isn't ruled out, but could hurt a user.
- **A parent's minimum silences a child that has none.** With `category billing minimum 3 { category refund { match "refund" weight 2 } }`, the text `refund` gets no tag. The ticket says that a category without a minimum "needs just one matching rule". This is the first open question in NOTES.md.
- **A period that starts a word or a number ends the sentence, and so cuts off a negation.** With `match "refund" unless within 3 after "no"`, both `No $.50 refund` and `no .NET refund` are tagged. `No $0.50 refund` is negated.
- **A comma between digits joins them.** `errors 500,502` doesn't match "500". Neither README.md nor NOTES.md says so.
- **A skin tone makes another word.** A rule for "👎" misses 👎🏽. That isn't written down either.
- **A no-break space defeats a mail's markers.** After `--` and U+00A0, the signature is `body`. So is a `>` line that starts with one, or a first line with a byte order mark. Their words then count in spite of `skip`. Text that was converted from HTML often has such spaces.
- **New words can be skipped with no near miss.** Under `skip quoted, signature`, "I want a refund" gives an empty report if it follows a `--` divider or `-----Original Message-----`, or is a P.S. below a signature. So does a line that a mailbox file has escaped as `>From …`.

The limits that the owner has already accepted are as NOTES.md gives them: "Mr.", "Node.JS", "123.Refund", "İADE" and full-width letters.

## 2027-01-07, a second look
This review looked where the one above didn't, at the same code, and saw three more bugs. Figures are from an optimized build, under the cap of 100.

### What was tried
- Evidence against a model written from README.md and NOTES.md, on 5,000 random rule files with overlapping lists, sections and mixed line endings, under four caps and none. Spans, bytes, nearby and negating words, ties, counts, lines and the order of vetoes all agreed.
- 5,000 random hierarchies with exclusive groups and many ties. Just the circular ones were refused, and the rest had the right winners.
- The package from another project, by `stet add`: README.md's two programs, a tokenizer that gives empty tokens, empty sections, and 2,000 tasks that share a tagger. All were right.
- The time to split each of 1,296 pairs of awkward characters, repeated. Also 200,000 sections, a list of 500,000 phrases, 240,000 exclusive pairs, and an `and` of 50,000 parts, which each took under a second.
- About 120 texts, mails and rule files by hand, with forms, links, pasted text and a dozen languages.

### Bugs, worst first
**1. A text of 1 MB can take nearly two minutes to split, whatever the rules.** The text is ‼ (U+203C) and a zero-width joiner (U+200D), repeated.

| Pairs | Size | Time to split |
|-|-|-|
| 40,000 | 240 KB | 6 s |
| 83,000 | 498 KB | 25 s |
| 166,000 | 996 KB | 106 s |

It should take well under a second, as 1 MB of ‼ alone does (0.02 s). README.md lists the worst costs of a hostile document of that size, and none is this slow, or applies to every rule file. ⁉ (U+2049), 〰 (U+3030) and 〽 (U+303D) are as slow as ‼ at 5,000 pairs, in a mail's message. Nobody would type this, but any stranger can mail it.

**2. The ellipsis ⋯ (U+22EF) doesn't end a sentence, so nearness and negation reach across it.** README.md says that an ellipsis ends one, and Chinese text often has this one.

| Rule | Text | Right answer | The program gave |
|-|-|-|-|
| `match "退款" unless within 5 after "不"` | `還是不行⋯⋯退款吧` ("Still no good… refund it") | assigned | negated |
| `match "取消" within 5 before "帳號"` | `訂單已取消⋯⋯帳號要保留` ("The order is canceled… keep the account") | no tag | assigned |

The right answers are what it gives with `……` (U+2026), which looks the same in a Chinese font, or with `...`. The vertical ellipsis ︙ (U+FE19) gives the same wrong answers.

**3. One rule can take nearly twice the memory that README.md gives as the worst for a document's tokens.** The rules are `list l0 = "$"`, the same for l1 to l3, and `category a { match (l0 or l1 or l2 or l3) within 1 of l0 }`. A million `$` signs peak at 601 MB. README.md gives 370 MB for that document and four lists, and `match l0 within 1 of l0`, which means the same, takes 351 MB.

README.md also says that more than four lists share a word's places, and take 160 MB. Take five lists, each with `"$"` and the first 1, 10, 100, 1,000 or 10,000 of `"w0"` to `"w9999"`. A document that has those words once, and is filled to 1 MB with `$`, takes 399 MB under `match l0`, and 699 MB under the rule above with all five in its choice. This is minor, but a user might set a memory limit by that table.

### For the owner to decide
Each of these follows README.md or NOTES.md, or isn't ruled out, but could hurt a user. They use the demo's rules, unless they give others.
- **A shorter synonym escapes a negation.** `match ("refund" or "full refund") unless within 1 after "no"` tags `no full refund`, since "refund" is two words from "no".
- **Phrases and negation cross a comma, and the lines of a form.** `I want a refund, policy number 123` is vetoed by "refund policy", and so is `I want a refund` above a line `Policy number: 123`. `No, cancel my account` is negated, and so is `Urgent: no` above `Request: cancel my account`.
- **Some sentence ends will surprise a reader.** The `?` in a link ends one, so `"site" within 9 before "down"` misses `The site example.com/?p=1 is down`. ❗ and ❓ don't, so `No❗ Cancel my account` is negated, though with ‼️ it's tagged. A line of `=` signs doesn't end one either, though a line of dashes does.
- **A phrase silently loses its punctuation.** `".NET"` matches `net price`, `"A-"` matches `a refund`, and `"5*"` matches `5 days`. With curly quotes in the middle, `list l = "refund”, “money back"` is accepted as one phrase, and matches neither.
- **A word with something attached is another word.** `The site's down` gives an empty report. "annulation" misses `l'annulation`, and "iPhone" misses the Korean `iPhone이`. "إلغاء" misses `إلغـــاء`, which is only stretched.
- **Some marks inside a word split it.** Armenian puts its question mark there, so "վերադարձ" misses `վերադա՞րձ`. A soft hyphen or a word joiner beside the apostrophe of `Don't cancel my account` hides the negation, and `leaving` is assigned.
- **CR CR LF counts as a blank line.** In text whose line ends were converted twice, `I don't` above `want a refund` is tagged as a refund.
