# Notes

## Open questions
- **Two values with no operator between them,** as in `room 12 costs $40`. SPEC.md doesn't say which one is meant. It's an error here, because a guess would go into totals unnoticed. `room 12: $40` works.
- **What counts as a kind?** Here it's what a unit measures. A plain number and a percentage are kinds too, and so is each currency. Nouns aren't, so `3 apples + 2 pears` is 5.

## Rules that must always hold
1. My sums are exact. Nothing is rounded unless I ask, and an answer that's shown shortened says so.
2. I never get an answer from adding things of different kinds, on one line or in a total.
3. I never see an answer that rests on a broken line, or on a line as it used to be.
4. Every word that the pad skipped is dimmed, and no word that it used is.
5. A page that I save opens again just as I typed it, with or without its answers.
6. I don't lose my typing, or another program's changes to the file, unless I choose to.
7. Nothing that I type crashes the pad or hangs it.
