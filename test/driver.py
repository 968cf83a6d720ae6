"""Runs the built program, $PROGRAM, on a pseudo-terminal."""
import fcntl
import os
import pty
import select
import struct
import subprocess
import termios


class Program:
    def __init__(self, *arguments):
        self.keyboard, terminal = pty.openpty()
        fcntl.ioctl(terminal, termios.TIOCSWINSZ, struct.pack("4H", 30, 120, 0, 0))
        command = [os.environ["PROGRAM"], *arguments]
        self.process = subprocess.Popen(command, stdin=terminal, stdout=terminal)
        os.close(terminal)

    def read(self, seconds=60):
        if not select.select([self.keyboard], [], [], seconds)[0]:
            self.process.kill()
            raise TimeoutError("the program drew nothing more")
        try:
            return os.read(self.keyboard, 65536)
        except OSError:
            return b""  # On Linux, this is how a read says that the program has ended.

    def press(self, keys, expected, seconds=60):
        """Types the keys, and waits until the expected text is drawn."""
        # Only the cells that change are sent, which can split the text, so Ctrl-L redraws them all.
        os.write(self.keyboard, keys.encode() + (b"\x0c" if keys else b""))
        drawn = b""
        while expected.encode() not in drawn:
            more = self.read(seconds)
            assert more, f"it ended without showing {expected!r}: {drawn!r}"
            drawn += more

    def quit(self):
        os.write(self.keyboard, b"q")
        while self.read():
            pass
        assert self.process.wait() == 0
