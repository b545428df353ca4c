"""Runs the built program on a terminal of its own, for the scripts beside this file."""
import fcntl
import os
import pty
import re
import select
import struct
import subprocess
import termios
import time


def plain(output):
    return re.sub(rb"\x1b\[[0-9;]*m", b"", output).decode(errors="replace")


class Screen:
    def __enter__(self):
        self.terminal, theirs = pty.openpty()
        fcntl.ioctl(theirs, termios.TIOCSWINSZ, struct.pack("HHHH", 30, 120, 0, 0))
        command = [os.environ["PROGRAM"], "services.txt", "checks.log"]
        self.program = subprocess.Popen(
            command, stdin=theirs, stdout=theirs, env={"TERM": "xterm"}, start_new_session=True
        )
        os.close(theirs)
        return self

    def __exit__(self, *_):
        self.program.kill()

    def press(self, keys, *expected):
        """Waits until all that's expected is drawn, and returns what was."""
        began, output = time.monotonic(), b""
        os.write(self.terminal, keys.encode())
        while not all(text in plain(output) for text in expected):
            assert time.monotonic() - began < 60, f"it didn't show {expected}: {output[-3000:]}"
            if select.select([self.terminal], [], [], 1)[0]:
                output += os.read(self.terminal, 65536)
        print(f"{time.monotonic() - began:.2f} s until {expected[0]!r}")
        return plain(output)

    def cpu_time(self):
        with open(f"/proc/{self.program.pid}/stat") as stat:
            user, system = stat.read().rpartition(")")[2].split()[11:13]
        return (int(user) + int(system)) / os.sysconf("SC_CLK_TCK")
