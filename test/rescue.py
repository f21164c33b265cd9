#!/usr/bin/env python3
# Closes a real terminal under the built program, which has to rescue its page within its limits.
import fcntl, os, pty, select, struct, subprocess, termios
from pathlib import Path

TIME_LIMIT = 30  # Seconds for each wait.
TYPED = "Panels $400\nGate $120\n"

def wait_for(terminal, text):
    output = b""
    while text not in output:
        assert select.select([terminal], [], [], TIME_LIMIT)[0], output
        output += os.read(terminal, 1 << 16)

# Only a controlling terminal sends SIGHUP as it closes.
def close_terminal(is_controlling):
    page = Path("pages/fence.txt")
    page.write_text("Panels $400\n")
    ours, theirs = pty.openpty()
    fcntl.ioctl(theirs, termios.TIOCSWINSZ, struct.pack("HHHH", 24, 80, 0, 0))
    child = subprocess.Popen(
        [os.environ["PROGRAM"], page],
        stdin=theirs, stdout=theirs, stderr=theirs, start_new_session=True,
        preexec_fn=(lambda: fcntl.ioctl(0, termios.TIOCSCTTY, 0)) if is_controlling else None,
    )
    try:
        wait_for(ours, b"Line")
        os.write(ours, b"\rGate $120\x11")  # Ctrl-Q's question shows that every key was read.
        wait_for(ours, b"changes?")
        page.write_text("theirs")
        os.close(theirs)
        os.close(ours)
        child.wait(TIME_LIMIT)
    finally:
        child.kill()
    assert page.read_text() == "theirs"

os.mkdir("pages")
close_terminal(is_controlling=True)
assert Path("reckon-rescued-1.txt").read_text() == TYPED

# A folder or a link takes a name too, wherever the link leads.
os.mkdir("reckon-rescued-2.txt")
os.symlink("nowhere.txt", "reckon-rescued-3.txt")
Path("other.txt").write_text("other")
os.symlink("other.txt", "reckon-rescued-4.txt")
close_terminal(is_controlling=False)
assert Path("reckon-rescued-5.txt").read_text() == TYPED
assert Path("other.txt").read_text() == "other" and not Path("nowhere.txt").exists()
assert os.listdir("pages") == ["fence.txt"]
