// Web addresses, which are never worked on.
import ../helpers { answer, check_page, entry, margins, pick, used }

test "a web address is prose, and the rest of its line is read" {
  expect margins("Panels $400 | Gate $120 https://shop.example/gate | total")
    == "$400 | $120 | $520"
  expect answer("Gate $120 www.shop.example/gate/12") == "$120"

  gate = "Gate $120 https://shop.example/gate?id=12"
  hinges = "www.shop.example/hinges/12 $8 // 2 of them"
  expect margins("Panels $400 | {gate} | {hinges} | total") == "$400 | $120 | $8 | $528"
  expect used(gate) == "Gate [$120] https://shop.example/gate?id=12"
  expect used(hinges) == "www.shop.example/hinges/12 [$8] // 2 of them"
}

test "an address in parentheses doesn't break its line" {
  page = """
    Gate $120 (see www.shop.example/gate)
    [hinges](https://shop.example/a_(b)/12) $8
    (2 x $5 www.shop.example) + $3
    Latch $4 www.shop.example/a)/12
    total
    """
  expect margins(page) == "$120 | $8 | $13 | $4 | $145"
}

test "an address doesn't hide what comes before a name" {
  expect used("0 www. m =") == "[0] www. m ="
  expect answer("Gate $120 www.shop.example colour = green") == "$120"
  expect used("oak www.shop.example gate = $5") == "[oak] www.shop.example [gate] [=] [$5]"
  expect answer("oak www.shop.example gate = $5 | 2 x oak gate") == "$10"
}

const address_starts = ["http://", "https://", "www.", "HTTPS://", "Www."]

const address_parts = [
  "shop", ".", "/", "//", ":", "=", "?", "#", "12", "$5", "%", "+", "-", "(", ")", ",", "total",
  "gate", "m", "é", "www.",
]

test "whatever an address holds, and wherever it is, its line is worth the same" (
  start: u8,
  parts: List<u8>,
) {
  address = pick(address_starts, start) + parts.map(part => pick(address_parts, part)).join("")
  check_page([
    entry(address),
    entry("Panels [$400] {address}", "$400"),
    entry("{address}\u{a0}[$8] // 2 of them", "$8"),
    entry("[3] posts {address} [at] [$12]{address} {address}", "$36"),
    entry("Room 12 {address} : see{address} [$6]", "$6"),
    entry("{address} [gate] [=] [$100]", "$100"),
    entry("[latch] {address} [=] [$20] {address}", "$20"),
    entry("[total] {address}", "$570"),
    entry("[gate] [+] {address} [latch]", "$120"),
    entry("[5] in {address}", "5"),
  ])
}

test "an address ends at the parenthesis around it, and not at one of its own" (
  start: u8,
  parts: List<u8>,
) {
  var address = copy pick(address_starts, start), open_count = 0
  for part in parts.map(choice => pick(address_parts, choice)) {
    if part == ")" and open_count == 0 { continue }
    if part == "(" { open_count += 1 } else if part == ")" { open_count -= 1 }
    address.add(part)
  }

  address.add(")".repeat(open_count))
  check_page([
    entry("Gate [$120] (see {address})", "$120"),
    entry("({address})[$8]", "$8"),
    entry("[(][2] [x] [$5] {address}[)][+][$3]", "$13"),
    entry("[(][(][$1] {address}[)][+][$2] {address}[)] [x] [2]", "$6"),
    entry("((see {address})) [$2] {address})/12", "$2"),
    entry("Room 12 ({address}): [$6]", "$6"),
    entry("1) [$3] (or {address} {address}) // 2 of them", "$3"),
    entry("{address}( [$4] {address}))/12", "$4"),
    entry("[total]", "$162"),
  ])
}
