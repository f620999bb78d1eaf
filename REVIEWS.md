# Reviews

## 2027-01-07, after minimums
Four bugs were seen, none of them in minimums. All figures are from an optimized build, under the cap of 100.

### What was tried
- Whole reports against a model written afresh from README.md, on 10,400 mails under random rules with minimums, vetoes, nesting, rivals and sections. Tags, weights and reasons all agreed.
- The edges of `minimum`, priorities and distances, and 3,000 damaged rule files. Each was read or refused, with no panic.
- Every Unicode character beside a word, 300,000 random awkward mails, and about 100 texts and mails by hand. Nothing panicked.
- 1 MB of each of 27 awkward characters or lines, 100,000 rivals in a chain, a star and across branches, and 2,000 levels of categories. Each took under a second.
- The same rules written in two ways, and the same words repeated more or less often, to compare time and memory.

### Bugs, worst first
**1. An emoji such as 1️⃣ or ℹ️ hides the word right after it, even a negating word or a veto.** These use the demo's rules.

| Text | Right answer | The program gave |
|-|-|-|
| `1️⃣Don't cancel my account` | `leaving` is negated | `leaving` is assigned, with weight 3 |
| `ℹ️Scheduled maintenance: the site is down` | `outage` is vetoed | `outage` is assigned |
| `1️⃣Cancel my account` | `leaving` is assigned | no tag and no near miss |

The right answers are what it gives with ✔️ or ⚠️ in that place. People use all of these as bullets, and no reader would take "1️⃣Don't" for one word, but that's the token. 1️⃣ is U+0031 U+FE0F U+20E3, and ℹ️ is U+2139 U+FE0F. `①Refund` and a footnote's `refund¹` also miss a rule for "refund".

**2. Memory still grows with a document's size times the lists that share its words.** The rules are `list base = "w0", …, "w19999"`, and for N from 0 to 199, `list lN = base, "qN" category cN { match lN }`. That's 179 KB. The document is `w0 w1 … w19999`, some number of times.

| Document | Peak, with 50 lists | With 200 lists |
|-|-|-|
| Just `w0`, so the cost of parsing | 87 MB | 326 MB |
| Twice | 179 MB | 682 MB |
| Four times: 80,000 words, 515 KB | 331 MB | 1,256 MB |
| Five times | 87 MB | 326 MB |

Four times should cost no more than five times does. Rule 9 in NOTES.md and "What a document can cost" in README.md both say that this growth doesn't happen, and no row of README.md's table covers it. With a base of 5,000 words and 200 lists, a document of 115 KB raises the peak from 83 MB to 317 MB.

**3. A choice written with `or` takes minutes where the same words in a list take seconds.** The rules are 200 of `category cN { match "x" unless within 3 after ("w0" or … or "w99") }`. The document is `w0 … w99` and then `x` 499,000 times, which is under 1 MB. It took 106 s. With those words in a `list`, the same rules took 3.3 s. One rule with a choice of 5,000 took 26 s, against 0.07 s, and 200 rules with a choice of ten took 11 s, against 2.3 s. The two ways mean the same, and README.md's table of the worst costs doesn't have the size of a choice. It takes a document that repeats a rule's word very often, such as a log or a hostile mail.

**4. The flags of England, Scotland and Wales are one word.** A rule for Scotland's flag (U+1F3F4, the tag letters `gbsct`, U+E007F) matches England's, Wales's and a plain 🏴. It should match none of them, since they're different symbols to any reader. This is minor.

### For the owner to decide
Each of these follows README.md or NOTES.md, or isn't ruled out, but could hurt a user.
- **A parent's minimum silences a child that has none.** With `category billing minimum 3 { category refund { match "refund" weight 2 } }`, the text `refund` gets no tag. The ticket says that a category without a minimum "needs just one matching rule". This is the first open question in NOTES.md.
- **A period that starts a word or a number ends the sentence, and so cuts off a negation.** With `match "refund" unless within 3 after "no"`, both `No $.50 refund` and `no .NET refund` are tagged. `No $0.50 refund` is negated.
- **A comma between digits joins them.** `errors 500,502` doesn't match "500". Neither README.md nor NOTES.md says so.
- **A skin tone makes another word.** A rule for "👎" misses 👎🏽. That isn't written down either.
- **A no-break space defeats a mail's markers.** After `--` and U+00A0, the signature is `body`. So is a `>` line that starts with one, or a first line with a byte order mark. Their words then count in spite of `skip`. Text that was converted from HTML often has such spaces.
- **New words can be skipped with no near miss.** Under `skip quoted, signature`, "I want a refund" gives an empty report if it follows a `--` divider or `-----Original Message-----`, or is a P.S. below a signature. So does a line that a mailbox file has escaped as `>From …`.

The limits that the owner has already accepted are as NOTES.md gives them: "Mr.", "Node.JS", "123.Refund", "İADE" and full-width letters.
