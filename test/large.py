#!/usr/bin/env python3
# Opens long and awkward pages in the built program, types a line, and checks what it saves.
import fcntl, os, pty, select, struct, subprocess, termios, time

TIME_LIMIT = 60  # Seconds for one page, which should need less than one.

def last_answer(page, typed):
    with open("page.txt", "w") as file:
        file.write(page + "\n")
    ours, theirs = pty.openpty()
    fcntl.ioctl(theirs, termios.TIOCSWINSZ, struct.pack("HHHH", 24, 80, 0, 0))
    child = subprocess.Popen([os.environ["PROGRAM"], "page.txt"], stdin=theirs, stdout=theirs)
    deadline = time.monotonic() + TIME_LIMIT
    output, has_typed = b"", False
    try:
        while child.poll() is None:
            assert time.monotonic() < deadline, "it took too long"
            if select.select([ours], [], [], 0.01)[0]:
                output += os.read(ours, 1 << 16)
            if not has_typed and b"Line" in output:
                # Enter, the line, and then Ctrl-T, Ctrl-S and Ctrl-Q.
                os.write(ours, f"\r{typed}\x14\x13\x11".encode())
                has_typed = True
    finally:
        child.kill()
    assert child.returncode == 0, child.returncode
    with open("page.txt") as file:
        return file.read().splitlines()[-1].partition(" => ")[2]

def check(title, page, typed, expected):
    start = time.monotonic()
    answer = last_answer(page, typed)
    assert answer == expected, (title, answer[:200])
    print(f"{title}: {time.monotonic() - start:.2f} s")

items = "\n".join(f"item {n} = 3 oak posts at $0.10 each" for n in range(10_000))
check("10,000 lines", items, "total", "$3,000")
check("a chain of names", "n = 0" + "\nn = n + 1 cm / 1 m" * 10_000, "n", "100")
check("one long sum", " + ".join(["0.1 m"] * 20_000), "sum", "2,000 m")
check("one long sentence", "the " * 50_000 + "7", "sum", "7")
check("one long address", "$7 https://" + "a/1:" * 50_000, "sum", "$7")
check("many notes", "Gate $7" + ", note: ask" * 20_000, "sum", "$7")
check("a total carried far", "$0" + "\ntotal + $1\ntotal / 4" * 5000, "total", "$5,000")
check("many deposits", "$10,000" + "\nLess deposit: $1\nLess fee: total - $1" * 4000, "total", "$2,000")
check("many signs", "Less: " + "less minus " * 10_000 + "$7", "sum", "-$7")
check("many sales", "n = 1\n\n$7" + " at 0% off x n off" * 10_000, "sum", "$7")
check("deep sales", "n = 1\n\n$7 x " + "(" * 20_000 + "n" + " off)" * 20_000, "sum", "$7")
check("many discounts", "$7" + " and -0% off - 0% off" * 10_000, "sum", "$7")
check("many vouchers", "$10,007" + "\nVoucher: $1 off" * 10_000, "total", "$7")
check("much money off", "$30,007" + " and $1 off x 2 less $1 off" * 10_000, "sum", "$7")
check("deep money off", "$20,007" + " + ($1 off" * 20_000 + ")" * 20_000, "sum", "$7")
check("many minuses after money off", "$30,007" + " - $1 off - $2" * 10_000, "sum", "$7")
check("a chain of previous answers", "0" + "\nprevious + 1/3" * 9999, "previous", "3,333")
check("a price replaced often", "$1\n$0" + "\nprevious + $1\nAsk Sam" * 5000, "grand total", "$5,001")
check("a total gone on from far", "$1\ntotal" + "\nprevious + $1\nprevious" * 5000, "grand total", "$5,001")
check("many sales off previous", "$7" + "\nSale: previous - 0%" * 10_000, "total", "$7")
check("one long sale off previous", "$8\nSale: previous - (" + "0% + " * 20_000 + "25%)", "total", "$6")
check("an unclear line far above", "$7\nSame as previous" + "\nprevious" * 10_000, "total", "error: line 2 might repeat the answer before it")
check("a previous answer far above", "$7" + "\nTake the previous off the list" * 10_000, "previous", "$7")
check("one long sum of previous", "$1\n" + " + ".join(["previous"] * 20_000), "previous", "$20,000")
check("much previous as prose", "$1\n" + "previous and (" * 20_000 + "previous owner" + ")" * 20_000 + "\n" + "previous and " * 20_000 + "previous $7", "previous", "$7")
check("many deposits in a sum", "$20,007" + " + (less $1)" * 20_000, "sum", "$7")
check("a deep deposit", "$8 + " + "(less " * 20_000 + "$1" + ")" * 20_000, "sum", "$7")
check("many prices per item", " + ".join(["$1/night x 2"] * 20_000), "sum", "$40,000")
check("many rates", "7 h a day" + " x 1 day a week x 1 week a day" * 10_000, "sum", "7 h/day")
check("many roundings", "7" + " rounded up to whole oak panels" * 20_000, "sum", "7")
check("one long step", "6.5 rounded to " + "the next " * 20_000 + "oak-" * 20_000 + "panel", "sum", "7")
check("many refunds", "$20,007" + " –$1" * 20_000, "sum", "$7")
check("many commas in labels", "oak, pine: " * 20_000 + "$7", "sum", "$7")
check("many named lengths", "n = 3\n\n" + " + ".join(["n ft n in"] * 20_000), "sum", "65,000 ft")
check("many trillions", "n = 1" + " trillion" * 50_000, "n", "")
check("many links", "$7" + " (www.shop.example/a_(b))" * 20_000, "sum", "$7")
check("a long name", "word " * 2000 + "= 7\n" + "word " * 1999 + "1", "sum", "8")
check("the largest numbers", "n = (7/3)^11000" + "\nn = n + 1/3" * 20, "n-n", "0")
check("a runaway", "n = 3" + "\nn = n * n" * 100, "9^9^9", "error: too many digits to work out exactly")
check("many blocks", "# Side\n5 m\ngate = $1\n$2\ntotal cost\nGrand total:\n" * 2000, "grand total", "$6,000")
check("many tax lines", "$7" + "\nplus 25%\n- Less: 20%" * 5000, "grand total", "$7")
check("many names left out", "$7" + "\nspare = $1\ngrand total / 2" * 5000, "grand total", "$7")
check("many totals apart", "$7\n" + "\ntotal / 2" * 10_000, "grand total", "$7")
check("a total named far", "$7\nn = total" + "\nn = n\n0% of n" * 5000, "grand total", "$7")
check("a long way to a total", "$7\nn = total\n" + "\nn = n + $0" * 10_000 + "\nn", "grand total", "error: line 10004 might repeat a total")
check("one long share", "$7\nn = total\n(" + "1% + " * 10_000 + "0%) of n", "grand total", "$707")
check("a deep discount", "$8\n" + "plus: " * 20_000 + "(" * 20_000 + "25%" + ")" * 20_000 + " off", "grand total", "$6")
check("compound tax", "$1" + "\nplus 100%" * 1000, "grand total / 2^1000", "$1")
check("runaway tax", "$7" + f"\nplus {10**500}%" * 1000, "grand total", "")
