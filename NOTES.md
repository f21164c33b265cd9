# Notes

## Rules that must always hold
1. My sums are exact. Nothing is rounded unless I ask, and an answer that's shown shortened says so.
2. I never get an answer from adding things of different kinds, on one line or in any total. A plain number is never added to a measurement, even one such as `40 h a week`.
3. I never see an answer or a total that rests on a broken line, or on a line as it used to be.
4. Every word that the pad skipped is dimmed, and no word that it used is.
5. A page that I save, or that's rescued, opens again just as I typed it, with or without its answers.
6. I don't lose my typing, or another program's changes to the file, unless I choose to. A rescue never replaces a file.
7. Nothing that I type crashes the pad or hangs it.
8. Nothing inside a web address is ever worked on, and an address never hides the rest of its line.
9. The grand total never counts a cost twice, and headings, blank lines and subtotals between unnamed prices never change it. No total counts lines again after `total + 20% tax` or the like has carried them forward, or counts both a line and the `previous` line that took its place.
10. A discount or a deposit that I write with "less", "minus", a minus sign or "off" never becomes a charge. In money or as a percentage, it never raises the price, or the positive total, that it comes off.

## Other rules
These add to the rules in README.md.

Reading a line:
- Two values with no operator between them, as in `room 12 costs $40`, are an error.
- Names and units ignore case. A name wins over a unit or any other word, except for a unit straight after a written number or after `in`, `to` or `as`.
- A name for a plain number may stand for any number in a quantity, as in `n ft 3 in`, `3/n in`, `$n million` or `rounded to n cm`, and the whole quantity is colored as a name. But `n/2 m` and `100/n%` are divisions. A broken name is read as if it held a plain number.
- A leading "the", "so", "let", "my" or "our" isn't part of a name.
- A minus after a word of prose has to touch its value, as in `the low was -3`. So `lenght - 3` is an error, and so is `x - 3` if x isn't defined. A sign may follow any other joining word, as in `a low of minus 5`.
- Dates such as 2027-01-06, times such as 9:30, `#8`, and a number joined to an unknown word, such as 2nd, are prose. If the number has a currency sign on either side, as in `$5ea` or `5€ea`, it's an error that names it. `1000-50-25` and `$1000-10-20` can't be dates, so they subtract.
- Any number may come before `¢`, with or without a space. `3p.m.` has no pence, and `£1.50p`, `$50¢` and `¢50` are errors.
- "rupees" is a unit, as "dollars" is. "won" isn't, so `3 won + 2 lost` is 5.
- An address may begin in either case, and even inside a word. It's read as one word of prose, and is left out of a name that's being defined. A `(` in one address is never closed by a `)` in another.
- At the start of a line, `- `, `* `, `• `, `1. ` and `1) ` mark a list item. A negative number has no space, as in `-20`.
- Outside a label, a leading "less" or "minus" is the sign of the first value only, so `less $20 + $5` is -$15. That includes a price with only a note after it. In `less-known` and in a name, it's no sign.
- Punctuation or a date in front doesn't stop "less" or "minus" from leading, so `(less $20 deposit)` is -$20. After a word of prose and before any value, either is an error, as in `Deposit less $20`. But "less" is prose in `a less costly gate`, `more or less`, `costs less at $5`, `for less, $5`, an aside such as `Gate (less fancy) $5`, and the middle of a label.
- Between two values, "less" has to come directly before the second. `400 less a deposit of 20` is an error, and not a product.
- Between a plus or a minus and its value, "less" has to lead a parenthesis or come directly between them. It's then the value's sign, unless a minus takes that off already, so `$500 - (less $100)` is $400. Elsewhere after an operator it's an error, as in `2 x (less $5)`, unless it's prose as above.
- A label's "less" takes the answer off even if the label's words are also a name.
- In deciding whether to skip a leading "less", parentheses make no difference, so `less (-$20)` is -$20 and `less (15% off $120)` is $102. `Less deposit minus $100` is -$100, but `Less deposit - $100` is an error, as `Deposit - $100` is.
- A first value's "less" or "minus" counts as leading after an open parenthesis or a skipped joining word too, so `(minus 10% off total)` takes 10% off. After another sign it's plain arithmetic, so `-(minus 3)` is 3, unless the line or its label begins with "less": `Less deposit: - minus $20` is -$20.
- Only a "less" inside a label is skipped for carrying the total forward. In `Left: minus total + $800` it's the total's sign.
- On a line with no answer, a label's "less", an "off" after a name or a parenthesis, and the sign before those, may be left undimmed, since the values decide whether they're used.
- Each colon ends a label of its own. One that holds money is read only if no value comes after it, and a name or `total` is a value. A name for money doesn't make a label a price.
- A price that would be left out has its comma or semicolon in the same label, or anywhere before a defined name. The price that the error names isn't dimmed. A name for money isn't one.
- `in` after a number means inches, unless a word of prose or "total" follows it. Before `%`, `percent` or `per cent`, it converts, as `as` does.
- A unit, a `%` or a raised digit after a skipped word is skipped too, and a `^` that touches one is an error. Only an aside may come between a number and its unit, as in `3 (or so) days`.
- A slash that means "per" is dimmed where "per" would be. It doesn't mean that after a name, a plain number, a percentage or a parenthesis. `÷` and "divided by" are refused before skipped words and "x", "at" or `@`, as a slash is.
- Converting and rounding apply to all that's before them, back to an open parenthesis. `as % of` divides that by all that follows it, up to a `)`, a conversion or a rounding.

Arithmetic:
- A kind is what a unit measures. A plain number and a percentage are kinds too, and so is each currency. Nouns aren't, so `3 apples + 2 pears` is 5.
- A rate between like units, such as h/week or g/kg, is a kind of its own, so `$50 x 2 days a week` isn't money. It can still be shown as a percentage, and a plain number can be shown as such a rate. "per" or a slash before a bare unit makes one after any value, as in `total per week` and `14.6 m / ft`.
- Dividing such a rate by one of its kind gives a plain number, unless they share a unit and a time per day or longer is left. So `40 h a week / 8 h a day` is 5 days/week.
- An answer is in the units of its left side.
- A unit after a parenthesis, or a `%` after a name, is given to a plain number and converts anything else. So `(3 + 4) m` and `(3 m + 4 m) m` are both 7 m. Like converting, it doesn't change how a later total treats the line.
- In a product a percentage is a plain fraction, so `10% * 2` is 0.2.
- An "off" with no value of its own has to come straight after its percentage, which can be a name or a sum. So `$120 at 15%, to be paid off` and `$120 at 15% off-peak` are $18. A minus after it subtracts, so `$120 at 25% off - $5` is $85. `a 10% write-off of $500` has no "off of", and is $50.
- A percentage with a skipped "off" after it is never multiplied, so `15% discount off the gate x $120` is an error. That leaves out "paid off" and an "off" with a hyphen.
- An added discount comes off a percentage too, so `20% + 5% off` is 15%. Taking such a sum off in turn, as in `$120 - (10% + 15% off)`, is an error, by rule 10.
- A discount's minus is skipped only where it would leave the percentage negative. After `cut = -10%`, `-cut off $120` uses its minus and `$120 + cut off` skips its "off", so both are $108. A subtracted discount needs no "off", so that's dimmed in `$120 - 10% off`, but not in `$120 - -10% off`.
- A step to round to may be written as `1/8`, `16th`, `5 cents`, `half an hour`, `15-minute`, `hundreds` or `ten thousand`. One with no unit counts in the answer's own. It may follow "off to", a comma, a parenthesis, or "in" or "by" as in `in multiples of 5` and `by the hour`.
- "next" rounds up, unless the line says "down" or "next lower". A whole number of steps stays as it is.
- A step's words run to punctuation, arithmetic, an article or a word such as "for". A number, a fraction, a unit or "of" and a value among them is an error unless it's the step, as in `whole packs of 6` and `to leave one spare`.
- An unknown word after a step's number is skipped only in rounding a plain number, and after "nearest", "next" or "multiple of". So `23 rounded up to the nearest 10 screws` is 30, while `to 2 decimls` and `$7.33 rounded to the nearest 5 centimes` are errors.
- The "of" in "multiple of" never multiplies.
- Rounding up goes toward larger numbers, even below zero.
- A power may be written in raised digits, as in `10⁻³`. One that touches a unit is the unit's alone, as in `5 m^2`, except that `105%^10` raises the whole percentage.
- A power has to be a whole number, since most others have no exact answer.
- A unit's power may be up to 99. Past that the line is an error, as it is for too many digits, so that nothing like `9^9^9` can hang the pad.
- An answer is shown in full if it ends within 20 decimal places, or 4 for money. Otherwise it's shown to 4, or 2 for money, and to more if it's tiny.
- A gallon is the US one, a year is 365.25 days, and a month is a twelfth of that. A pound is a weight.

Money off:
- The amount may be a rate, as in `$10 a week off` or `$10/night off`, or have a name for its number, as in `$n off`. A negative `n` counts as a minus sign. "off of" is the same as "off".
- A minus takes it off from outside a product or parentheses too, or as a label's "less". So `$90 - ($20 + $5 off)` is $65 and `Less deposit: $20 and $5 off` is -$25, with "off" dimmed. A "less" that's skipped takes nothing off, and nor does one outside a divisor.
- Two minuses with no price between them cancel, and then the later rules apply. So `$20 + --$5 off` is $15, and `$20 - -$5 off` and `Less: $5 off + -$9 off` are errors, by rule 10.
- A factor that's negative with no sign written is an error, for the same reason. After `n = -2`, that goes for `less n x $5 off` and `$20 + $5 off x n`.
- A word of prose after "off" is any word that's skipped, such as "at" in `$10 off at the till`, or a date or an address. Punctuation isn't, so `$10 off (for cash)` is -$10.
- A minus after its "off" subtracts, so `$20 - $5 off - $3 off` is $12, and `less $5 off - $3` is -$8.
- Signs and open parentheses may come between `+` and the amount, and factors may follow it, so `$20 + ($5 off) x 2` is $10. A leading `+` has nothing to subtract from, so `plus $10 off` has to be the line's only value.

The previous answer:
- Where `previous` counts as a total's word, it still has the answer in the margin, even if that was rounded or a heading has come between. A label's "less" is skipped as it would be for the word, as in `Less voucher: previous - $50`.
- A line that shows a name for a total isn't a total, so `previous + 20%` below it takes its place. The grand total is then an error, as with `net + 20%`.
- A line takes a percentage off `previous` if that's the first thing done to it, and only sums, converting and rounding follow. `2 x (10% off previous)` and `Less: previous - 10%` don't.
- The error for a line that might repeat the answer before it comes ahead of a total's other errors. It stays if a later line takes that line's place. It also reaches back through a run of such lines, so after `$100`, `copy = previous` and `$3 + previous` the grand total is an error, by rule 9.
- A named line that uses `previous`, such as `fitting = 10% of previous`, waits for its block's total in a grand total. One that takes the place of a line that's counted already, as `sale = 25% off previous` can, counts at once.
- A skipped word after it may be a date, an address or a joining word that leads to no value, as in `previous at the yard`. A unit may be `%` or a currency sign. It's prose in a longer word too, such as `previous-year` or `next/previous`.
- If it holds a percentage or is broken, "off" after it never makes it prose where there's a price for it to come off, earlier on the line or in the block. So `$120 at previous off` and `$120 - previous off` are sale prices.
- Parentheses and skipped joining words aren't operators, so it's prose in `$80 (same as previous)` and `$80 and then previous`. "of" is one, so `previous of $50` is a share.
- It's prose even in a label that's read for its price, so `$120 x previous, note: ask` is $120.
- The `$` in `$previous` is skipped. `(previous) dollars` gives it a unit.

Totals:
- A total counts every answer in its block, named or not, except as README.md says for lines that use the total.
- A percentage of the total can be a name or a sum, as in `vat of total`. A plain fraction isn't one, so `total x 0.1` is left out.
- Unlike `Total:`, `Sum:` alone on a line is just a label.
- `total cost` and `grand total` win over a name for one of their words, but not over a name that begins with both.
- Straight after blank lines, `total` means the block before them. A line that's left out doesn't begin a new block.
- Next to another value, as in `$40 in total` or `total cost $40`, the words are prose. Converting or rounding with no value before it is skipped, so `In dollars, the total` is just the total.
- Money is an amount of one currency and nothing else, so `$90 a week` isn't. A measurement has only lengths, weights and times in its units, so `8 h a day` is one, and `5% a year` isn't.
- If several lines might be costs, the error of `total cost` gives the first.
- The error of a `total` suggests `total cost` if its block has both money and something else. Two currencies alone don't.

Tax and discount lines:
- Such a line's one value may be a name for a percentage, or `previous`, and totals treat the line the same. A sum isn't one value, so `plus 5% + 2%` stays a percentage.
- It takes its share off once, however many ways it says to. After `cut = -10%`, `cut`, `less cut` and `plus cut` all take 10% off.
- "plus", "add" or "+" leads wherever "less" could. So `- plus 20%` and `VAT: +20%` add, and `add-on 20%` doesn't. A word that's part of a name doesn't lead, except in a label.
- Rounding at its end rounds the share, unless the step is a percentage. Later totals go on from the total cost plus the share that's shown.

The grand total:
- A line that's passed over never makes it an error for repeating a total.
- A named line waits until a line between it and the grand total has used its block's total, even if that line is an error. A tax or discount line uses that total, and `grand total` doesn't.
- The difference that a line makes by carrying a total forward includes its rounding. If it changes the kind, as `(total + 5) dollars` can, it adds its whole answer.
- A line that only shows a total, or a name for one, adds nothing even if it's broken. Any other broken line that uses either leaves the grand total without an answer, named or not.
- A name reaches a total even from inside a quantity, as in `$n`.
- A line that just shows the grand total carries it forward even if it's broken, so `total` and tax lines below it have no answer.
- The row below the page lists each named line of money that wasn't counted, even `half = total / 2`, but not a name for a total or a line whose place was taken.

Files:
- On opening, a line's ending of the form ` .. => answer` is dropped, and the page is then saved with answers until that's turned off.
- A file has to be UTF-8. It's saved with LF line endings and no byte-order mark.
- If another program has changed the file, saving asks before it overwrites. Only Ctrl-O says yes, so typing on can't.
- A page is rescued with its answers if a save would have had them. A folder or a link takes a rescue file's name as a file does.
