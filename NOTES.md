# Notes

## Rules that always hold
1. The index never changes the answer that checking every rule would give.
2. Phrases, nearness and negating words never reach across a sentence boundary, and no sentence has words from two sections, even two of one name.
3. Among categories declared exclusive, at most one is assigned, by priority and then by weight of evidence.
4. A match with a negating word in reach never counts.
5. A vetoed category is never assigned, and nor is anything below it.
6. Every assigned category comes with its parent, and with positions where its words really are.
7. No category is ever assigned with less weight than its minimum.
8. The cap only changes which positions are listed: each part of a rule lists the first of those that it would with no cap, and as many as the cap allows. Tags, weights, near misses, reasons, counts and the rules shown as evidence are the same under every cap, and with none.
9. Under a cap, memory doesn't grow with a document's size times the number of rules or lists that share its words, however often each word comes. Phrases that begin with one another needn't share their places. Memory that the rule file bounds is allowed, such as a record of each different word's lists.
10. Words in a section where a rule doesn't look never change what that rule finds, whether as a match, a nearby word, a negating word or a veto. They make no near miss, and take no place in its count or under the cap.
11. The time to split a text grows only in step with its size, whatever characters it has.
12. A keycap, ℹ️ or an enclosed number is a token of its own, and never hides the word on either side of it.

## Other rules
- Of two nearby words that are equally near, the one before the match is reported, and then the shorter phrase. If several `unless` parts apply, the first one that's written is reported.
- A negated rule is only reported if its category has no other evidence, and a negated veto never is.
- A vetoed near miss is reported for the category whose own rule matched, with the nearest category's vetoes first.
- A place that meets two parts of a rule's `and` is listed twice, and counts twice.
- A phrase is refused if it has no words or a sentence ends inside it, and those errors come before one about punctuation at its ends. That one shows the outermost mark, at the start if both ends have one, and looks past invisible characters as well as spaces. A phrase can't contain a double quote or a line break. A line of a rule file ends at LF, CR LF or CR.
- A weight is from 1 to 4,294,967,295, a distance is at least 1, and a priority may be negative.
- A parent stays even if its only evidence is from a child that lost a contest, and that evidence adds to its weight. A ticket that isn't tagged billing/refund can still be about billing.
- A category that's exclusive with its own ancestor, even by way of a third, makes a rule file circular, and so it's refused.
- A category below one that's too light is a near miss whose parent lost, unless it's too light itself, and it outranks nothing.
- A minimum is written in plain digits, so `2.5` and `1,000` are refused, at that number. One that the category's rules could never add up to is accepted.
- In a rule file, names of lists, categories and sections are made of letters, digits, `_` and `-`, and their case counts. A document's section can have any name, but only the parts with no `in` look in one that the file doesn't know.
- `in`, `skip`, `sections` and `minimum` aren't reserved, so a list, a category or a section can have one of those names.
- A line of a mail ends at LF, CR LF or CR, as in a rule file. A form feed or U+2028 doesn't start a line, since a mail program puts no `>` after one when it quotes the text.
- After `-----Original Message-----`, the `>` signs that start a line still aren't tokens, and a change in their number still ends a sentence. The words of that line are tokens of `quoted`.
- In a mail's subject, and in any text that isn't a mail's message, `>` is a token like any other symbol.
- A line of a document that has only dropped punctuation is blank.
- A keycap is a digit, `#` or `*` and then U+20E3, with U+FE0F, U+FE0E or nothing between. Those three forms are one word, but neither 1️⃣ nor ① is the word "1".
- One underscore, soft hyphen or word joiner between two letters or digits is part of the word. Any other underscore is punctuation, so "_not_" is "not". A zero-width space or a direction mark splits a word.
- `'`, `’`, `‘`, `‛`, `ʼ`, `′` and `＇` are the same apostrophe. So are `´` and a backtick inside a word, but anywhere else those two are symbols.
