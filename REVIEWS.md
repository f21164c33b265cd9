# Reviews

## 2027-01-07, at 3b2906b, a second look

The four bugs of the review below are still open, and aren't repeated here. I ran over 750 handwritten pages through the built program, where that review didn't look: compound units and rates, exchange rates, hyphens, odd names, broken names in each place, and tax lines among totals. I also tried tabs, control characters, cutting and pasting, failed saves and long lists of divisions. In 600 sessions of random keys, odd Unicode and resizing nothing panicked, and in the 300 that ended by undoing everything, the page came back as it was.

I found seven more bugs. The first six give a wrong figure with no error. Bars separate the lines of one page.

### Bugs, worst first

**1. A product with "hours a week" or "days a week" in it loses its units, and its figure changes.** No word that matters is dimmed.
- Input: `8 h a day x 5 days a week`.
- Right answer: 40 h/week, which `previous in hours per week` then shows.
- It gave **≈ 0.2381**. Rounding makes that a wrong bill: `7.5 h a day x 5 days a week, rounded up` | `previous x $20 an hour x 4 weeks` gave 1 and **$13,440**, and not 38 h/week and $3,040.
- `Cleaner $50 x 2 days a week` | `Rent $500` | `total` gave **≈ $14.29** and a total of ≈ $514.29. `Cleaner 4 h a week at $20` gave ≈ $0.48. Those should show 100 and 80 with their units, as `$50 x 2 days` does, or be errors.

**2. A plain number can be added to such a measurement.**
- Input: `40 h a week` | `Overtime 5` | `total`.
- Right answer: an error, as with `40 h`, by rules 2 and 15. NOTES.md calls `8 h a day` a measurement, and a plain number a kind of its own.
- It gave **880 h/week**. `40 h a week - 5 for lunch` gave -800 h/week, and `5 mL per L + 2` gave 2,005 mL/L. The error for `40 h a week + 5 h` calls the left side "a plain number".

**3. "off" and "out of" multiply when "of" or "at" comes later.**
- Input: `Gate: 15% off the list price of $120`.
- Right answer: $102, as `15% off the $120 list price` gives, or an error, as `400 less a deposit of 20` is.
- It gave **$18**, with "off" dimmed, and a total counted that as the gate's price. `$150` | `10% off the total of $150` | `total` gave **$165**, against rule 12. `18 out of a total of 20` gave **360**, and not 0.9.

**4. Dividing by a count per unit gives the wrong unit.**
- Input: `600 bricks / 60 bricks per hour`.
- Right answer: 10 h, as it is with the rate named or in parentheses, and as `600 km / 60 km per hour` is.
- It gave **10/h**, which can't be converted or priced as a time. `500 tiles / 25 tiles per m²` gave 20/m², and not 20 m².

**5. A hyphen after a number subtracts a later value.**
- Input: `10-pack of screws x 3`, and `8-hour days x 5`.
- Right answers: 30 and 40 h, or errors, as `3 x 6-ft panels` is. README.md says that "x" directly before a value is arithmetic.
- They gave **7** and **3**, with "x" dimmed. `12-pack x 2` gave 10, while `12 pack x 2` gives 24. This may share a cause with the earlier `$80/night x 3`.

**6. More roundings go to the wrong step, or the wrong way.** Each should give the right answer below or be an error.

| Input | Right answer | It gave |
|-|-|-|
| `23 rounded to the next 10` | 30, since "next" isn't dimmed | **20** |
| `1.26 in rounded to the nearest 16th` | 1.25 in, as with `1/16th in` | **0 in** |
| `$1.267 rounded to the nearest 100th` | $1.27 | **$0** |
| `100 min rounded up to the next full hour` | 2 h, as with `whole hours` | **100 min** |

**7. A rounding step that uses a broken name shows an error of its own.**
- Input: `n = 1/0` | `14.62 m rounded to n cm`. With `n = 5`, that line is 1,460 cm.
- Right answer: an empty margin. README.md says that the lines that depend on a broken one show nothing.
- It gave "no operator between 14.62 m and rounded to n cm", which sends the user to mend a good line.

### For the owner to decide

These follow the written rules, or could be meant, but can hurt a user.

A wrong figure, with no error:
- A name takes over the unit in a rate. After `year = 2027`, `$1200 per year` is ≈ $0.59, and after `h = 2 m`, `60 km/h` is 30,000.
- `my share = $10` | `our share = $30` | `our share - my share` is $0, since both define "share".
- Some definitions define nothing, but still show their value. After `2nd coat = 2 L`, `2nd coat x 2` is 2, and after `Price (each) = $12`, `3 x Price (each)` is 3. A name typed with `'` isn't found with `’`.
- A remark can be a discount line. `$100` | `Ask whether they still do 10% off for cash` | `total` is $90.
- `$100` | `- $20 discount` | `total` is $120, since the minus is a list marker.
- A colon at the end hides a cost. Below `$100`, both `plus 20% VAT:` and `Gate $120 :)` leave the total at $100.
- Square brackets are skipped, so `[2 + 3] x 4` is 14. So are words for counts: `2000 bricks at $600 per thousand` is $1,200,000, and `2 dozen eggs at $0.30` is $0.60. `$100 and VAT at 20%` is $20.
- Saved answers are taken off on opening, but not on pasting. Pasting `total ..... => $150` below its lines adds $150 to the next total.

Typing can be lost:
- Ctrl-K twice, to cut a line and its line break, keeps only the break. Ctrl-Y then pastes an empty line, and only undo brings the text back.
- If the file can't be written, as when its folder was mistyped, the pad opens as usual but no key saves elsewhere. Ctrl-Q can only discard the page.

Five years of daily interest on one line, `$10,000 x (1 + 4.35%/365)^(365 x 5)`, is "too many digits". NOTES.md has that limit, and README.md doesn't.

## 2027-01-07, at 700d278

I ran about 1,000 handwritten lines through the built program, on a terminal: the ticket's eight cases, `previous` beside each other rule, prices as people write them, rounding, names and totals. I also tried 900,000 jumbled lines for crashes, long pages, tiny windows, pastes, undo, signals, and files that were linked, cut short, removed or changed while open. The ticket's cases pass, and nothing panicked. I found four bugs, all in reading a line. Each gives a wrong figure with no error, though the skipped words are dimmed.

Below, bars separate the lines of one page.

### Bugs, worst first

**1. A deposit or a discount becomes a charge.**
- Input: `$500 plus VAT, less $100 deposit`, where VAT isn't a name.
- Right answer: $400, as `$500 and VAT, less $100 deposit` gives, or an error, as the same line with "minus" gives. Rule 10 in NOTES.md says that "less" never turns a deposit into a charge.
- It gave **$600**. `$500 + delivery, less 10% discount` gave $550, against rule 12 too, and `$500 + (less $100 deposit)` gave $600. After `$500`, `total plus VAT, less $100 deposit` made the total and the grand total $600.

**2. A price per item is divided by the count.**
- Input: `Hotel $80/night x 3 nights`.
- Right answer: $240, as `$80 per night x 3 nights` gives, or an error, as `$80/night * 3 nights` gives. README.md says that "x" directly before a value is arithmetic, and nothing here divides by 3.
- It gave **≈ $26.67**, which a total then counted. `$45/panel x 9` gave $5, `$3/bag at 20 bags` gave $0.15, and `$80/night for 3 nights` gave ≈ $26.67.

**3. The end of a number is read as the whole number.**
- Input: `Posts USD12.50 x 10`, and `Panel 1.8mx1.8m`.
- Right answers: $125 and 3.24 m², as they are with spaces, or else an error or no answer. No 50 and no 8 m is written on those lines.
- They gave **500** and **8 m**. `USD12.50` gave 50, `EUR1,200` gave 200, and `2.4mx1.2m x 10 sheets` gave 20 m. With no point or comma the price is lost instead, so `Gate USD120` | `Latch USD 12` | `total` gave $12.

**4. Some roundings multiply, or round to the wrong step.** Each should give the right answer below or be an error, as significant figures are. README.md's limits name none of them.

| Input | Right answer | It gave |
|-|-|-|
| `23 rounded up to a multiple of 5` | 25 | **115** |
| `23 rounded to the nearest multiple of 5` | 25 | **115** |
| `8.567 rounded to 2 d.p.` | 8.57, as with `2 dp` | **8** |
| `$7.33 rounded to the nearest 5 cent` | $7.35, as with `5 cents` | **$5** |
| `$8.567 rounded to cents` | $8.57 | **$9** |
| `8.5674 rounded to the nearest thousandth` | 8.567 | **9** |
| `2.1 h rounded up to the nearest quarter hour` | 2.25 h | **3 h** |

### For the owner to decide

These follow the written rules, or could be meant, but can hurt a user. None shows an error.

A cost is counted twice:
- `$100` | `previous + 20%` | `grand total` is $220, though rule 13 says that no cost is counted twice. This is the open question in NOTES.md. `$100` | `total` | `previous` | `total` is $200, while the grand total there is $100.
- A remark counts as a cost if it mentions a name or ends in "previous". `gate = $120` | `Ask Bob to paint the gate` | `total` is $240, and `$100` | `Compare with previous` | `total` is $200.
- A total that's typed out is one more cost. `$100` | `$50` | `Total $150` | `grand total` counts the $150 again.
- After `$100`, `total x 120%` makes the total $220, while `total x 1.2` leaves it at $100.

A cost or a discount is left out:
- `$100` | `$50` | a blank line | `Subtotal:` | `Delivery $5` | `Total:` shows a subtotal of $150 and a total of $5.
- `3 m` | `2 m` | `total at $5 per m` | `$10` | `grand total` is $10. The $25 has no name, so it isn't listed as left out.
- `$100` | `gate = $50 + 3 m` | `grand total` is $100, and the broken gate isn't listed as left out.
- `Gate $120. Delivery: $20` and `Gate $120 + delivery: $20` are $20. Only a comma or a semicolon makes that an error.
- `$100` | `Less 10% discount: for cash` | `total` is $100, since the note hides the line.
- After `$120`, `3 x previous for the posts` is 3, and `$500 less previous paid` is $500, by the ticket's rule 3.

A line is misread:
- `$120 and 10% discount` is $132, `$120 at 10% discount` is $12, and `Discount $10` is a charge. Does rule 12 cover the word "discount"?
- A full stop cuts a name short, so `Min. price = $5` | `Max. price = $9` | `Max. price - Min. price` is $0.
- A word that's skipped can carry the meaning. `10 ft x 10 ft x 4 in deep` is 400 ft², `Posts $12 each x10` and `two posts at $12` are $12, `half of $100` is $100, `20 as a fraction of 50` is 1,000, and `A$5 + C$5` is $10.

Typing is lost, or slow:
- Ctrl-C asks whether to save, as Ctrl-Q does, and any "n" then discards the changes and quits. So Ctrl-C, meant as copy, and then typing `panels` lost my unsaved text. README.md doesn't list that key.
- Text after ` .. =>` is dropped on opening, even if the pad didn't write it. A note added in another editor, as in `2+2 .. => 4 // checked with Bob`, was gone after the next save, and `Wait ... => call 555` became `Wait`.
- Daily interest is slow. Below `$10,000` and 730 lines of `previous + 4.35%/365`, each key took 0.4 s. With 1,825 lines it took 3.5 s, so typing one short line took 89 s. A mortgage of 360 lines took 0.03 s a key.

### What's called proved

In a copy, I planted five slips together, and all 162 claims were still proved: `total cost` and `grand total` swapped, a carried grand total measured from the wrong total, every `total` an error, the margin's figure in the wrong scale, and a file trimmed as it's opened. README.md now says that those jobs are only tested.
