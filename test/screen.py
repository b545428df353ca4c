"""Runs the built program on a terminal of its own, for the scripts beside this file."""
import fcntl
import os
import pty
import re
import select
import struct
import subprocess
import termios
import time

# The keys, as a terminal sends them. REDRAW is Ctrl-L.
UP, DOWN, RIGHT, LEFT, ESCAPE, REDRAW = "\x1b[A", "\x1b[B", "\x1b[C", "\x1b[D", "\x1b", "\x0c"
PAGE_UP, TO_END = "\x1b[5~", "\x1b[F"

# What the program sends before it draws a whole page, and to give the shell its screen back.
CLEAR, LEAVE_FULL_SCREEN = "\x1b[2J", "\x1b[?1049l"


def plain(output):
    return re.sub(rb"\x1b\[[0-9;]*m", b"", output).decode(errors="replace")


class Screen:
    def __enter__(self):
        self.terminal, theirs = pty.openpty()
        fcntl.ioctl(theirs, termios.TIOCSWINSZ, struct.pack("HHHH", 30, 120, 0, 0))
        command = [os.environ["PROGRAM"], "services.txt", "checks.log"]
        self.program = subprocess.Popen(
            command, stdin=theirs, stdout=theirs, env={"TERM": "xterm"}, start_new_session=True
        )
        os.close(theirs)
        return self

    def __exit__(self, *_):
        self.program.kill()

    def read_until(self, is_drawn, expected):
        began, output = time.monotonic(), b""
        while not is_drawn(plain(output)):
            assert time.monotonic() - began < 60, f"it didn't show {expected}: {output[-3000:]}"
            if select.select([self.terminal], [], [], 1)[0]:
                output += os.read(self.terminal, 65536)
        return plain(output)

    def type(self, keys):
        os.write(self.terminal, keys.encode())

    def press(self, keys, *expected):
        """Waits until all that's expected is drawn, and returns what was."""
        began = time.monotonic()
        self.type(keys)
        drawn = self.read_until(lambda drawn: all(text in drawn for text in expected), expected)
        print(f"{time.monotonic() - began:.2f} s until {expected[0]!r}")
        return drawn

    def page_after(self, keys, *expected):
        """Waits until the screen holds all that's expected, and returns the whole of it."""
        deadline = time.monotonic() + 60
        while True:
            self.type(keys + REDRAW)
            drawn = self.read_until(lambda drawn: "quit" in drawn.partition(CLEAR)[2], expected)
            page = drawn.partition(CLEAR)[2]
            if all(text in page for text in expected):
                return page
            assert time.monotonic() < deadline, f"it didn't show {expected}: {page}"
            keys = ""
            time.sleep(0.1)

    def quit(self):
        """Presses q, which has to put the terminal back and end the program with success."""
        self.press("q", LEAVE_FULL_SCREEN)
        assert self.program.wait(10) == 0

    def peak_megabytes(self):
        with open(f"/proc/{self.program.pid}/status") as status:
            return int(re.search(r"VmHWM:\s*(\d+)", status.read())[1]) * 1024 // 1_000_000

    def bytes_read(self):
        with open(f"/proc/{self.program.pid}/io") as counts:
            return int(re.search(r"rchar: (\d+)", counts.read())[1])

    def cpu_time(self):
        with open(f"/proc/{self.program.pid}/stat") as stat:
            user, system = stat.read().rpartition(")")[2].split()[11:13]
        return (int(user) + int(system)) / os.sysconf("SC_CLK_TCK")
