"""Runs the built program, $PROGRAM, on a pseudo-terminal, for the scripts beside this file."""
import fcntl
import os
import pty
import re
import select
import struct
import subprocess
import termios

FILE_HEADINGS = "town,file,title,series,opened,closed,permit_ends,cases,needs\n"
HOLD_HEADINGS = "town,files,series,reason,released\n"


def write(path, text):
    os.makedirs(os.path.dirname(path), exist_ok=True)
    with open(path, "w") as file:
        file.write(text)


class Running:
    def __init__(self, folder):
        self.keyboard, terminal = pty.openpty()
        fcntl.ioctl(terminal, termios.TIOCSWINSZ, struct.pack("4H", 24, 80, 0, 0))
        self.process = subprocess.Popen(
            [os.environ["PROGRAM"], folder], stdin=terminal, stdout=terminal
        )
        os.close(terminal)
        self.press("", "Keep or Destroy")

    def press(self, keys, expected):
        """Types the keys, and waits for the text. Ctrl-L has the whole screen sent again."""
        os.write(self.keyboard, (keys + "\x0c").encode() if keys else b"")
        output = b""
        while expected.replace(" ", "").encode() not in re.sub(rb"\x1b\[[^a-zA-Z]*.| ", b"", output):
            if not select.select([self.keyboard], [], [], 60)[0]:
                self.process.kill()
                raise AssertionError(f"it didn't show {expected!r}, but {output[-3000:]!r}")
            output += os.read(self.keyboard, 65536)

    def quit(self):
        os.write(self.keyboard, b"q")
        try:
            while os.read(self.keyboard, 65536):
                pass
        except OSError:
            pass  # On Linux, this is how a read says that the program has closed the terminal.
        assert self.process.wait() == 0
