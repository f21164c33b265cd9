// Picking the arithmetic out of a sentence, and dimming the rest.
import ../helpers { answer, margins, used }

test "the arithmetic is picked out of a sentence" {
  expect answer("We need 3 boxes plus about 4 more, on the 2nd at 9:30.") == "7"
  expect answer("12 cakes divided by our 4 guests") == "3"
  expect answer("3 posts at 12 each and another 4 for nails") == "40"
  expect answer("2x4 less 1") == "7"
  expect answer("3 out of 4") == "0.75"
  expect answer("2 x -3") == "-6"
  expect answer("2 at minus $20") == "-$40"
  expect answer("the low was -3") == "-3"
  expect answer("Plus 5 for delivery") == "5"
}

test "a sign can follow a joining word that's skipped" {
  expect margins("a low of minus 5 | Money off - $5 | $5 minus off minus $20") == "-5 | -$5 | $25"
}

test "an x that isn't defined doesn't leave the rest of a subtraction" {
  expect answer("x - 3") == "error: no value before -"
  expect answer("2 * x - 3") == "error: no value before -"
}

test "a line with no value is just prose" {
  expect margins(" | Nuts + bolts :-) and so on | // 1 + 1") == " |  | "
}

test "a line whose values don't join up is an error, and not a guess" {
  expect answer("room 12 costs 40") == "error: no operator between 12 and 40"
  expect answer("12 per post for 5 posts") == "error: no operator between 12 and 5"
  expect answer("2 (3 + 4)") == "error: no operator between 2 and ("
  expect answer("2 * lenght") == "error: no value after *"
  expect answer("2 divided by lenght") == "error: no value after divided by"
  expect answer("lenght - 3") == "error: no value before -"
  expect answer("lenght-3") == "error: no value before -"
  expect answer("1 + lenght + 3") == "error: no value before +"
  expect answer("(1 + 2") == "error: ( is never closed"
  expect answer("1 + 2)") == "error: ) closes nothing"
  expect answer("a) Gate $120") == "error: ) closes nothing"
}

test "an everyday word is used only where it joins two values" {
  expect used("3 posts at the shop and a gate at 5") == "[3] posts at the shop and a gate [at] [5]"
  expect used("at 3 and 4 per gate") == "at [3] [and] [4] per gate"
}

test "hyphens and asides are prose" {
  expect used("3 well-made and/or drop-in posts") == "[3] well-made and/or drop-in posts"
  expect used("(3 (nuts + (small) bolts) + 4)") == "[(][3] (nuts + (small) bolts) [+] [4][)]"
  expect answer("2 * (lenght)") == "error: no value after *"
}

test "a sign or a unit among skipped words leaves the value alone" {
  expect used("Gate $120 (VAT % unknown)") == "Gate [$120] (VAT % unknown)"
  expect answer("Gate $120 (oak) second hand") == "$120"
  expect answer("area = 20 | area covered m²") == "20"
  expect answer("area = 20 | area covered m^2") == "error: no value before ^"
  expect answer("3 (or so) days") == "3 days"
}
