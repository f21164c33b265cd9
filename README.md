# reckon

reckon is a notepad that calculates, for the terminal. It's for working out a job such as a fence, where measurements turn into counts, and counts into prices. You type ordinary sentences, and each line's answer appears in the margin. The arithmetic is exact, it keeps track of units, and the page is saved as plain text.

## Pricing a small job

Build the pad with `stet build`, and run `tmp/main fence.txt`. If you name no file, it uses notepad.txt. Then type the text on the left:

    length = 14 m + 60 cm                          │    14.6 m
    panels = length / 180 cm, rounded up           │         9
    posts = panels + 1 for the far end             │        10
                                                   │
    panels at $45.50 each                          │   $409.50
    posts at $12                                   │      $120
    Gate: 15% off $120                             │      $102
    total + 20% tax                                │   $757.80

The first three lines work out how much you need, and give each answer a name that later lines can use. The blank line begins a new block, and the next three lines are the costs. `total` adds up the answers in its block, so the last line is the bill with tax. If you change the length, every answer that depends on it changes too.

The pad dims the words that it skips, such as "for the far end". **Look at what's dimmed before you trust a figure,** since a word that the pad doesn't know can't count. [Limits](#limits) lists the lines that it's known to misread.

A line that can't be worked out, such as `14 m + 3 kg`, shows an error, and the lines that depend on it show nothing. An answer that begins with ≈ is shown shortened, but later lines use its exact value. The row below the page says more about the cursor's line.

| Key | |
|-|-|
| Ctrl-S | Save the page as plain text |
| Ctrl-T | Choose whether the answers are saved too, as in `2 + 2 .. => 4` |
| Ctrl-Z, Ctrl-R | Undo, redo |
| Ctrl-K, Ctrl-Y | Cut to the end of the line, paste what was cut |
| F1 | Help |
| Ctrl-Q, Ctrl-C | Quit, and ask about unsaved changes |

If the terminal closes, or a signal stops the pad, it saves your changes. If it can't, or another program has changed the file, **look for `reckon-rescued-1.txt` in the folder where you started the pad.** If that name was taken it uses 2, and so on. It also prints the page, and names the rescue file or says why it couldn't write one.

## What is proved, and what is only tested

**The arithmetic is proved, but reading your words is only tested.** The pad first reads a line into a formula: its numbers, units, names, totals and operators. If it misreads the line, you get the exact answer to the wrong sum.

It's proved that an answer is exactly what its formula comes to, and that a total is the exact sum of the lines that it counts. It's proved that different kinds, such as metres and dollars, are never added, and that a formula which uses a broken line has no answer. It's also proved that the saved form of a page turns back into what you typed.

The sizes of the units, the way that a figure is written in the margin, the editor and the screen are only tested. So is the rule that nothing crashes or hangs the pad. It isn't proved that no cost is counted twice, and a line that repeats a cost through a name can be counted again. [How it's checked](#how-its-checked), at the end, says just where each proof stops.

That's enough to start. The rest of this page has the finer rules.

## What you can write

| For | Write |
|-|-|
| Arithmetic | `+ - * / ^ ( )`, plus, minus, times, divided by. Directly before a value, also and, less, x, at, of, per, out of |
| Deductions | `less $20 discount` or `minus $20`, at the start of a line or after its label, list marker or `name =`. `Less deposit: $100`. "less than" is prose. An en dash is a minus where it touches the value after it, and follows a space, a `(` or the start of the line, as in `Refund –$20` |
| Numbers | `1,200.50`, `1½`, `2.5k`, `3 million`, `2 hundred thousand`, `$3 trillion` |
| Lengths, areas, volumes | mm, cm, m, km, in, ft, yd, mi, m², sq ft, ha, acre, m³, mL, L, gal. `5 ft 3 in`, `3/4 in` |
| Weights, times | mg, g, kg, t, oz, lb, s, min, h, day, week, month, year |
| Money, rates | $, €, £, ¥, ₹, ₩, USD, EUR, GBP, JPY, INR, KRW. `50¢`, `50p` (one or two digits), `$12 per m`, `60 km/h`, `$20 an hour`, `$80/night x 3`, `20 kg/bag x 3`. A number that touches any other currency sign, as in `₽500`, is an error |
| Hours a week | `8 h a day x 5 days a week` is 40 h/week. Such a rate is a measurement, and never a plain number |
| Percentages | `20% of 50`, `$50 + 10%`, `3 out of 4 as %`, `45/60 in %`, `20 as a % of 50` |
| Sale prices | `15% off $120`, `15% off of $120`, `$120 at 15% off`. The last takes that share off the product so far. After `+`, "plus" or "and", as in `$120 and another 10% off`, it's subtracted. The sign in `-10% off total` is skipped |
| Money off | `$10 off` on a line of its own, or `$20 and $5 off` |
| Converting | `14.6 m in ft` |
| Rounding | `8.1 rounded up`, `2 / 3 rounded to 2 places`, `14.6 m rounded down to the nearest 50 cm`, `23 rounded up to a multiple of 5`, `23 rounded to the next 10`, `8.567 rounded to 2 d.p.`, `$7.33 rounded to the nearest 5 cents`, `2.1 h rounded up to the nearest quarter hour`. Any other step that has a number, a fraction or a unit is followed, or is an error. A count of places may be a word from zero to ten. Significant figures are an error |
| Names | `post price = $12`, and on any later line `3 x post price`. A name for a plain number takes a unit, as in `n kg`, `n percent` or `$n`, unless the unit's word is a name too |
| The last answer | `previous / 4`, `previous + 20%`, `previous in cm`, `share = previous` |
| Totals | `total` or `sum` adds up the answers back to a blank line or a heading. `total cost` adds up just the money among them, and `grand total` the whole page. `Total:`, `Subtotal:`, `Total cost:` or `Grand total:` alone on a line shows that total |
| Tax and discounts | `plus 20% VAT`, `less 10%` or `10% off`, on a line of its own below some prices |
| Text that's never worked on | `# a heading`, `room 12: a label`, `// a comment`, a web address from `http://`, `https://` or `www.` to the next space, or to the `)` of a parenthesis around it |

A label that holds an amount of money is read after all if only words or an address follow its colon, so `Gate $120, note: ask about hinges` is $120. `Under $100:` and `Posts ($12 each): 10 x $12` keep their labels. But money with a comma or a semicolon after it, both outside parentheses, is never skipped for a later value, so `Gate $120, delivery: $20` and `Gate $120; delivery = $20` are errors. A note after a colon still hides a line that has no money written in it, so `total + 20%, note: ask` and `3 x post price, note: ask` have no answer. A `//` comment works there, as in `total + 20% // note: ask`.

## Going on from the previous answer

    14 m + 60 cm                                   │    14.6 m
    previous / 180 cm                              │  ≈ 8.1111
    previous rounded up                            │         9
    previous at $45.50 each                        │   $409.50
    10% of previous, for the tip                   │    $40.95

`previous` is the last answer above, exactly and with its units. It passes over blank lines, headings and prose, and with only those above it's an error. It doesn't pass over a broken line, so below one it has no answer. A name of your own wins, whether it's `previous` or `previous balance`.

**If a skipped word or a unit comes straight after it, it's prose,** as in `the previous owner` and `previous month $55`. So `10% of previous for the tip` is just 10%, and `$500 less previous paid` is $500. Put a comma after it, as in `10% of previous, for the tip`. It's also prose in a label, and next to another value with no operator between them, as in `$80 previous`.

**Every later total treats a line that uses it by the first of these that fits:**

| If | Such as | Then |
|-|-|-|
| `previous` is a total, shown or carried forward | `previous + 20% VAT` below `Subtotal:` | the line is treated as if it used that total's own word |
| `previous` is a line that's left out | `previous rounded up` below `total / 4` | this line is left out too |
| the line is just a percentage of `previous` | `10% of previous, for fitting` | it's a new cost |
| the line's first word is `previous`, or it takes a percentage off `previous` | `previous + 10% waste`, `25% off previous`, `Sale: previous - 25%` | it's counted, and the earlier line no longer is |
| it's anything else | `Fitting: previous / 4`, `Same as previous`, `total + previous` | a total that would count both lines is an error that gives this line's number |

The first two rows don't apply to money that's worked out from something that isn't money. So after `3 m`, `2 m` and `total`, the line `previous at $5 per m` is a cost. To mend the last row's error, begin the line with `previous` if it takes the earlier one's place. If it's a cost of its own, name the earlier line and use that name.

These rules have limits:
- A line that begins with `previous` takes its place whatever it's for. After `Gate $100`, `previous / 4, for fitting` leaves $25 in the total, and no gate. But `previous x 25%` is a new cost.
- A label, a name or a sign in front means that `previous` isn't the first word. A list marker or a parenthesis doesn't.
- Below a line that's left out, even a deposit is. After `total x 0.3`, `Less deposit: previous` takes nothing off later totals.
- Below a total, `Fitting: previous / 4` is left out, as `total / 4` is.
- Below a tax or discount line, `previous` is the share and not a total. So `previous rounded up` there replaces just the share.
- A line that's left out for using a total's own word stays left out, as `previous as % of total` and `previous + 10% of total` are.
- A broken line leaves a later total without an answer, even below a line that's left out.

## A whole estimate

    post price = $12                               │       $12
    budget = $1,500                                │    $1,500
    # Materials                                    │
    10 x post price                                │      $120
    gate = $180                                    │      $180
    total + 10% waste                              │      $330
    # Labour                                       │
    2 days at $200 per day                         │      $400
    total / 2                                      │      $200
    Tip: 5% of total                               │       $20
    # Summary                                      │
    Grand total:                                   │      $750
    plus 20% VAT                                   │      $150
    Less deposit: $100                             │     -$100
    total                                          │      $800
    grand total                                    │      $800
    budget - grand total                           │      $700

**Keep unit prices in a block of their own,** as `post price` is here, and don't total that block. Among the costs, a unit price is counted as one of them.

**`total cost`** is like `total`. But if any line that it counts is money, it passes over measurements, such as `14 m` or `60 km/h`, and named lines that aren't money. Anything else, such as `Nails 15` or `$90 a week`, might be a cost, so it's an error that gives that line's number.

**A tax or discount line** is unnamed, has a percentage as its only value, and has money or a broken line among those that a total there would count. The margin shows its share of the total cost.

| If | Such as | Later totals treat it as |
|-|-|-|
| the percentage is negative, or has "less" or "minus" leading, or "off" after it | `-10%`, `less 10% discount`, `10% off` | `total cost - 10%` |
| otherwise, "plus", "add" or "+" leads the line or a label | `plus 20% VAT`, `Plus tax: vat` | `total cost + 20%` |
| it doesn't say which way | `VAT 20%`, `Discount 10%` | a percentage, which `total cost` refuses |

**`grand total`** adds up the whole page above it, across headings and blank lines, and passes over or refuses lines as `total cost` does.
- A line that carries a total forward adds only the difference that it made. A percentage of a total is a new cost. A line that's left out of a total adds nothing.
- A named line that uses no total, such as `budget = $1,500`, counts only if a later line has used its block's total. On a line that uses the grand total, the row below the page lists the named money that wasn't counted, as in `Line 12: $750, leaving out post price, budget`.
- After `net = total`, a line that just shows `net` adds nothing, and a percentage of it is a new cost. Any other counted line that reaches a total through names, such as `net + 20%`, might repeat it. If that total is of the kind being added, the grand total is an error that gives the line's number.

## Taking something off

If the first word of any of a line's labels is "less" or "minus", the line's whole answer is taken off. So `Less deposit: $100` and `Kitchen: Less deposit: $100` are -$100, and `Less returns: $6 + $4` is -$10. `Less than five:`, `less-known:` and a name such as `less deposit = $100` take nothing off.

A leading "less" or "minus", in a label or not, is skipped and dimmed where the rest of the line already takes something off:

| The rest of the line | Such as | Gives |
|-|-|-|
| has a minus sign, "less" or "minus" on its first value | `Less deposit -$100` | -$100 |
| begins with a percentage off something | `less 15% off $120` | $102 |
| follows a label and carries the total forward | `Less voucher: total - $50` | $50 less than the total |

In the middle of a line, "less" needs a value before it, or else a plus. `$500 + (less $100 deposit)` is $400, but `$500 plus VAT, less $100 deposit` is an error unless VAT is a name. A percentage off needs its price straight after it, so write `15% off the $120 list price`. `15% off the list price of $120` is an error.

A name that holds a negative amount isn't a written sign. After `credit = -$30`, `less credit` is $30.

## Money off

Where an amount of money is written out, in any currency, with "off" straight after it, the first of these that fits applies:

| If | Such as | Then |
|-|-|-|
| a minus sign, "less" or "minus" already takes it off | `$20 - $5 off - $3`, `less $10 off for cash`, `Less voucher: $10 off` | "off" is skipped and dimmed |
| a word of prose comes straight after "off" | `Gate $120 off the shelf`, `$10 off for cash` | it might be a price, so it's an error. Write "less" for a discount, or `Gate $120, off the shelf` for a price |
| it's the only value on an unnamed line | `Voucher: $10 off`, `$10 off, for cash` | it means `less $10` |
| it comes after `+`, "plus" or "and" | `$20 and $5 off` | it's subtracted. Later totals treat `total and $5 off` as `total - $5` |
| it's anywhere else | `2 x $5 off`, `voucher = $10 off`, `$5 off $20` | it's an error |

`$10 off-peak` and `$500 paid off` are charges. So is a name for money with "off" after it, as in `$20 and voucher off`, and so is `($2 + $3) off`.

## Lines that use the total

A later total in the block treats such a line in one of three ways. Naming the line, or converting or rounding at its end, makes no difference.

| A line that | Such as | Is |
|-|-|-|
| begins with the total and then adds or subtracts, or takes a percentage off the total | `total + 20% tax`, `15% off total`, `total at 15% off` | the total so far, which the lines below are added to |
| is just a percentage of the total | `10% of total`, `total x 10%`, `less 10% of total` | a new cost, and is added |
| uses the total in any other way | `total`, `total / 4`, `total x 12`, `$800 - total`, `$5 + total`, `(total + $5) / 2`, `10% of total + $5` | left out |

That goes for `total cost` too. It also goes for `grand total`, with two exceptions. A line that just shows the grand total carries it forward, so tax lines and `total` go on from there. A line that uses both it and its block's total is left out.

A broken line leaves a later total without an answer, unless it only shows its block's total, as `total in kg` does.

The pad can't know what every line is meant for, so these rules have limits:
- A line that reaches the total only through a name is counted like any other by `total` and `total cost`. After `$100`, `net = total` and `net + 20%`, the total is $220.
- A second percentage of the total includes the first. After `$100`, `10% of total` is $10, and the same line again is $11. To take both from the same amount, write `net = total`, and then `10% of net` for each.
- A name for a price isn't a name for a total. After `gate = $180` and `total`, a line that shows `gate` is a second gate, even to the grand total.
- A name stands for a total only if its line just shows one, as `net = total` or `copy = net` does. After `gross = total + 20%`, a line that shows `gross` might repeat a total, so the grand total is an error.
- After `net = total`, the grand total counts `tax = 10% of net` at once, as a new cost. But `left = budget - net` is taken to use no total, so it's left out and listed until its block's total is used.
- A discount line on a negative block is a positive share. `less 10%` below only `Refund -$100` is $10, as `total cost - 10%` gives, so the grand total rises.

## Limits

Unless it says otherwise, each of these gives a figure that you may not have meant, with no error.

Words that are skipped:
- Unknown words and marks are skipped, and dimmed. So `2 x lenght` is 2, `5 squared` is 5, `5' + 3"` is 8, `[2 + 3] x 4` is 14, `500 CHF` is 500 and `A$5 + C$5` is $10.
- So are words for counts. `two posts at $12` is $12, `half of $100` is $100, and "dozen" and "per thousand" do nothing. After `n = 5`, `n million` is 5.
- An operator can reach across skipped words. `18 out of a total of 20` is 360, `20 as a fraction of 50` is 1,000, and `$100 and VAT at 20%` is $20.
- Put a space after "x", since `$80/night x3` is $80 and `$12 each x10` is $12. "in" before a skipped word isn't inches, so `10 ft x 10 ft x 4 in deep` is 400 ft².
- After written money or a measurement, a slash that touches a skipped word means "per". **So a misspelled name there is skipped, and `$96/peple` is $96.** Any other slash that's followed by skipped words and then "x" or "at", as in `$80 / night x 3`, is an error.
- A rounding step with no number, fraction or unit that the pad knows is skipped, and the answer is rounded to a whole number. That suits `rounded up to whole panels`, but not `rounded to the nearest nickel` or `rounded up to an even number`.

Numbers and units:
- A number that touches letters before it loses its start. `USD12.50` is 50, `USD120` has no answer, and `1.8mx1.8m` is 8 m. Write `USD 12.50`.
- A hyphen after a number subtracts, so `10-pack x 3` is 7 and `10-12 posts` is -2. `6/1/2027` divides, and `1/2 million` is 1 over 2 million. `3 T-posts` is an error, since T is a tonne.
- `600 bricks / 60 bricks per hour` is 10/h. Put the rate in parentheses to get 10 h.
- Like by like is a plain number, even in `160 h / 4 weeks` and `$800 a week / $20 an hour`, and so is `5 per week x 8 h`. Add `in hours per week` to get the rate. A week is seven days, so `8 h a day x 2 weeks` is 112 h.
- An exact number may have about 10,000 digits above and below its fraction bar. Past that the line is an error, as five years of daily interest is in `$10,000 x (1 + 4.35%/365)^(365 x 5)`.

Names:
- A remark that mentions a name is a cost. After `gate = $120`, `Ask Bob to paint the gate` adds $120 to the total. Put `//` before a remark.
- A name takes over the unit in a rate, so after `year = 2027`, `$1200 per year` is ≈ $0.59. If `posts` is a name for a plain number, `posts second row` is read as seconds.
- `my share` and `our share` are one name, and so are `Min. price` and `Max. price`. `2nd coat = 2 L` and `Price (each) = $12` define nothing, and a name that's typed with `'` isn't found with `’`.
- A name called "total" wins for the rest of the page, except in `total cost` and `grand total`. After `Total = sum`, a later block's `total` shows that figure.

Discounts and deposits:
- The words "discount" and "deposit" take nothing off by themselves, so write "less". `Discount $10`, `Deduct $10` and `Take off $10` are charges, and `$120 and 10% discount` is $132.
- `- $20 discount` is a charge, since that minus marks a list item. So is `Kitchen, less deposit: $100`, since "less" in the middle of a label is prose.
- A remark can be a discount line, as `Ask whether they do 10% off for cash` is.
- `Deposit: 30% of total` is a new cost, and so is `total x 120%`. Write `total x 0.3` to keep a deposit out of later totals.
- `less total at 10% off` is negative. Write `less 10% off total`. `10% off 20% off $100` works from the left, and is $82.
- A name holds its line's answer, sign and all. After `Less: deposit = $100`, `less deposit` is +$100.
- A percentage that works out negative can raise the price that it's taken off. `(5% - 15%) off $100` is $110, and so is `cut off $100` after `cut = -10%`. `$120 / 50% off` is a division, and is $240.
- Money off that works out negative is an error, but a negative factor can still turn a whole sum around. After `n = -2`, `$90 - n x ($20 + $5 off)` is $140.

Totals:
- A colon can hide a cost. `plus 20% VAT:`, `Gate $120 :)` and `Less 10% discount: for cash` have no answer, and `Gate $120. Delivery: $20` is $20.
- A total that you type out, such as `Total $150`, is one more cost. So is a saved answer that you paste in, such as `total ..... => $150`.
- A blank line above `Subtotal:` still ends the block, so a cost below it begins a new total.
- The grand total leaves out `total at $5 per m`, and a broken named line that's waiting for its block's total, and lists neither.

You can lose typing in these ways:
- Ctrl-C doesn't copy. It asks about quitting as Ctrl-Q does, and an "n" then discards your changes.
- Ctrl-K twice keeps only the line break for Ctrl-Y to paste. Undo brings the text back.
- If the file can't be written, no key saves the page elsewhere, and Ctrl-Q can only discard it.
- Opening a file drops whatever follows ` .. =>` on a line, even a note that you added in another editor.

## How it's checked

Besides the reading of a line, the proofs about answers leave these to the tests:
- That a line or a total has an answer whenever it should, and not an error.
- That `total`, `total cost` and `grand total` each fetch the total of that name.
- Each unit's kind and size, including compound units such as km/h, and which units a product or a quotient is shown in. That includes keeping a rate such as h/week from turning into a plain number.
- Turning an exact answer into the figure in the margin.

All the proofs rely on the claims of Stet's libraries, and none rules out a crash or a hang.

Proved about a line:
- Its answer is exactly what its formula comes to, and is of the right kind. That covers sums, products, quotients, powers, percentages, converting and rounding.
- Rounding to a positive step gives a whole number of steps, in the formula's direction. A half goes away from zero.
- Taking a percentage off a price never raises it, if neither is negative. Nor does adding a negative percentage to such a price. Noticing that your words ask for a discount is only tested.
- Quantities of different kinds are never added or subtracted, on a line or in a total, and nor are a plain number and anything with units. A percentage that's added to something else means that share of it.
- It has no answer if its formula uses a broken line or a broken total. Any other formula that can't be worked out is an error, and never passes for prose.
- Of the names that fit, the longest is meant, with its latest definition above, even if that line is broken. `total cost` and `grand total` still win over a name for their first word. Finding the name in a definition, and putting it into a formula, are only tested. So are names inside a quantity, as in `n kg` or `$n`, except that one which begins with a broken name is read as that name.
- The line that's found for `previous` is the last one above that has an answer or is broken, if there is one. Telling the word from prose, and putting that line into the formula, are only tested.

Proved about totals:
- No total, total cost or grand total counts a line whose place was taken by one that uses `previous`. Which row of that table applies to a line is only tested, and so is the error of its last row.
- A total's answer is the exact sum of the lines that its block counts, and it has none if one of them is broken. A block begins at a heading, after a blank line, or at a line that carries the total forward. Recognizing a heading is only tested.
- A line with an answer is added, carried forward or left out as "Lines that use the total" says, unless the table for `previous` leaves it out. Recognizing a line that only shows a total, and which total `previous` counts as, are only tested.
- If a block counts any money, the answer of `total cost` is the exact sum of that money, in one currency. It has none if a counted line is broken, or is unnamed and neither money nor a measurement. With no money, it's the same as `total`.
- A tax or discount line shows its exact share of the total cost, rounded if it asks, and later totals go on from that total plus the share. It has no answer unless the total cost has one. A discount line never raises a positive total cost. Recognizing such a line, and reading its percentage, its rounding and which way it goes, are only tested.
- A grand total's answer is the total cost of what the lines above add to it, and it has none if any of that is broken. A line that's left out of a total adds nothing, and one that carries a total forward adds the difference. A named line that waits for its block's total counts just when a later line has used that total. If no line waits, a line that adds nothing, such as a blank one, never changes what's added up, unless it's an answer that a line below takes the place of, or it takes a place itself.

For the grand total, these are only tested: which named lines count or wait, which total a difference is taken from, names for totals, the error for a line that might repeat one, and the list of what was left out.

Proved about editing and saving:
- The answers that the pad holds are always those of the text that it holds. Keeping that text in step with the keys is only tested.
- The saved form of a page, with or without its answers, turns back into just what was typed, if that has no carriage return. Reading the file from the disk, and that no key or paste types a carriage return, are only tested.
- A save that succeeds has written that page, by a library call that first looks for another program's changes. The only other write is a rescue, which writes the same contents by a call that never replaces a file.
- A save or an overwrite that fails doesn't mark the page as saved, and doesn't quit. A page has unsaved changes just when its text, or the choice to save answers, differs from what was last opened or saved. Asking before an overwrite, or before quitting with changes, is only tested.

Checked at run time, with a panic if it fails:
- Reducing a fraction keeps its value.
- A formula has a value for each operator, and leaves none unused.

Only tested:
- Reading a sentence and its numbers, and which words are dimmed. Generated pages are compared with a plain model, and jumbled ones are run for crashes.
- Addresses, labels and notes, currencies, deductions, sale prices, money off, rounding steps and `previous`, on generated lines. Those check that another spelling means the same or is an error, that a deposit or a discount never becomes a charge, and that a price which is reworked through `previous` is never counted twice.
- How answers and errors are written, including an error's line number, that a shortened answer says so, and that each is saved beside its own line.
- The editor, the screen, and saving, including two pads on one file, a signal or a closed terminal with changes unsaved, when a page is rescued and under which name, and a kill, a power loss or a failing disk during a save.
- That nothing crashes or hangs the pad, and its speed. The built program is run on pages of 10,000 lines.
