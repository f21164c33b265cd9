# reckon

A notepad that calculates, for the terminal. Type ordinary sentences, and each line's answer appears in the margin. The words that it skips are dimmed.

    length = 14 m + 60 cm                          │    14.6 m
    panels = length / 180 cm, rounded up           │         9
    posts = panels + 1 for the far end             │        10
                                                   │
    panels at $45.50 each                          │   $409.50
    posts at $12                                   │      $120
    Gate: 15% off $120                             │      $102
    total + 20% tax                                │   $757.80

Build it with `stet build`, and run `tmp/main fence.txt`. With no file named, it uses notepad.txt.

| Key | |
|-|-|
| Ctrl-S | Save the page as plain text |
| Ctrl-T | Choose whether the answers are saved too, as in `2 + 2 .. => 4` |
| Ctrl-Z, Ctrl-R | Undo, redo |
| Ctrl-K, Ctrl-Y | Cut to the end of the line, paste what was cut |
| F1 | Help |
| Ctrl-Q | Quit, and ask about unsaved changes |

## What you can write

| For | Write |
|-|-|
| Arithmetic | `+ - * / ^ ( )`, plus, minus, times, divided by. Directly before a value, also and, less, x, at, of, per, out of |
| Deductions | `less $20 discount` or `minus $20`, at the start of a line or after its label, list marker or `name =`. `Less deposit: $100`. "less than" is prose |
| Numbers | `1,200.50`, `1½`, `2.5k`, `3 million` |
| Lengths, areas, volumes | mm, cm, m, km, in, ft, yd, mi, m², sq ft, ha, acre, m³, mL, L, gal. `5 ft 3 in`, `3/4 in` |
| Weights, times | mg, g, kg, t, oz, lb, s, min, h, day, week, month, year |
| Money, rates | $, €, £, ¥. `$12 per m`, `60 km/h`, `$20 an hour` |
| Percentages | `20% of 50`, `$50 + 10%`, `3 out of 4 as %`, `45/60 in %` |
| Sale prices | `15% off $120`, `15% off of $120`, `$120 at 15% off`. The last takes that share off the product so far |
| Converting | `14.6 m in ft` |
| Rounding | `8.1 rounded up`, `2 / 3 rounded to 2 places`, `14.6 m rounded down to the nearest 50 cm` |
| Names | `post price = $12`, and on any later line `3 x post price` |
| Totals | `total` or `sum` adds up the answers back to a blank line or a heading |
| Text that's never worked on | `# a heading`, `room 12: a label`, `// a comment`, a web address from `http://`, `https://` or `www.` to the next space, or to the `)` of a parenthesis around it |

A label that holds an amount of money is read after all if only words or an address follow its colon, so `Gate $120, note: ask about hinges` is $120. `Under $100:` and `Posts ($12 each): 10 x $12` keep their labels. A note after a colon still hides a line that has no money written in it, so `total + 20%, note: ask` and `3 x post price, note: ask` have no answer. A `//` comment works there, as in `total + 20% // note: ask`.

An answer that begins with ≈ is shown shortened, and later lines use its exact value. A line with an error says so, and the lines that depend on it show nothing. The row below the page says more about the cursor's line.

## Taking something off

If a line's first label begins with "less" or "minus", after any list marker, the line's whole answer is taken off. So `Less deposit: $100` is -$100, and `Less returns: $6 + $4` is -$10. `Less than five:`, `less-known:` and a name such as `less deposit = $100` take nothing off.

A leading "less" or "minus", in a label or not, is skipped and dimmed where the rest of the line already takes something off:

| The rest of the line | Such as | Gives |
|-|-|-|
| has a minus sign, "less" or "minus" on its first value | `Less deposit -$100` | -$100 |
| begins with a percentage off something | `less 15% off $120` | $102 |
| follows a label and carries the total forward | `Less voucher: total - $50` | $50 less than the total |

A name that holds a negative amount isn't a written sign. After `credit = -$30`, `less credit` is $30.

## Lines that use the total

A later total in the block treats such a line in one of three ways. Naming the line, or converting or rounding at its end, makes no difference.

| A line that | Such as | Is |
|-|-|-|
| begins with the total and then adds or subtracts, or takes a percentage off the total | `total + 20% tax`, `15% off total`, `total at 15% off` | the total so far, which the lines below are added to |
| is just a percentage of the total | `10% of total`, `total x 10%`, `less 10% of total` | a new cost, and is added |
| uses the total in any other way | `total`, `total / 4`, `total x 12`, `$800 - total`, `$5 + total`, `(total + $5) / 2`, `10% of total + $5` | left out |

A broken line leaves a later total without an answer, unless it only shows the total, as `total in kg` does.

The pad can't know what every line is meant for, so these rules have limits:
- A line that reaches the total only through a name is counted like any other. After `$100`, `net = total` and `net + 20%`, the total is $220.
- A second percentage of the total includes the first. After `$100`, `10% of total` is $10, and the same line again is $11. To take both from the same amount, write `net = total`, and then `10% of net` for each.

## How it's checked

Proved:
- Adding, multiplying and dividing two numbers is exact, and rounding one to a whole number goes the way that was asked. That reducing a fraction keeps its value is checked on every call.
- Adding or subtracting two quantities fails unless their units are of the same kind, and so does adding a line to a total. Which kind and size a unit has, that quantities of one kind do add, and turning the 10% in `$50 + 10%` into dollars first, are only tested.
- A line has no answer if a line that it names, or the total that it uses, is broken. One broken line that's added to the running total breaks it. Finding the line that a name means, and where a block begins, is only tested.
- Apart from lines that only show a total, a line is marked as left out, or as the total so far, only if it uses the total and has an answer. That each such line gets the right mark, and that later totals follow the marks, are only tested.
- The answers that the pad holds are always those of the text that it holds. Keeping that text in step with the keys is only tested.
- A line that's written with or without an answer is read back as it was typed. Splitting the file into lines is only tested.
- A save that fails doesn't mark the page as saved.

Only tested:
- Reading a sentence, and which words are dimmed. Generated pages are compared with a plain model, and jumbled ones are run for crashes.
- Addresses, notes after prices, deductions, sale prices and lines that use the total, on generated quotes. That includes when a leading "less" is skipped.
- Powers, percentages, conversions, the units of a product, and how answers are written.
- The editor, the screen, and saving, including two pads on one file and a signal with changes unsaved.
- Speed. The built program is run on pages of 10,000 lines.
