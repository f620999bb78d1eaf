# Notes

## Open questions
SPEC.md is silent on these. Each says what was decided.

- **What does the hierarchy do?** A category's evidence also counts for the categories above it, a category is only assigned along with its parent, and a veto blocks everything below it too.
- **What is the weight of evidence?** Each matching rule adds its weight once, however often it matches, so a quoted reply can't win by repeating itself.
- **Who wins a tie on both priority and weight?** The category that was declared first.

## Rules that always hold
1. The index never changes the answer that checking every rule would give.
2. Phrases, nearness and negating words never reach across a sentence boundary.
3. Among categories declared exclusive, at most one is assigned, by priority and then by weight of evidence.
4. A match with a negating word in reach never counts.
5. A vetoed category is never assigned, and nor is anything below it.
6. Every assigned category comes with its parent, and with positions where its words really are.
