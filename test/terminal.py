"""Runs a command on a terminal of its own, for the scripts in this folder."""
import fcntl
import os
import pty
import select
import struct
import subprocess
import termios
import time

PROGRAM = os.environ["PROGRAM"]


class Terminal:
    """Use it in a `with`, which kills the command at the end if it's still running."""

    def __init__(self, command, columns=80, rows=24, env=None):
        self.fd, theirs = pty.openpty()
        fcntl.ioctl(theirs, termios.TIOCSWINSZ, struct.pack("HHHH", rows, columns, 0, 0))
        self.child = subprocess.Popen(
            command, stdin=theirs, stdout=theirs, stderr=theirs, env=env,
            start_new_session=True, preexec_fn=lambda: fcntl.ioctl(0, termios.TIOCSCTTY, 0),
        )
        os.close(theirs)

    def __enter__(self):
        return self

    def __exit__(self, *_):
        self.child.kill()
        self.child.wait()
        self.close()

    def type(self, keys):
        os.write(self.fd, keys)

    def wait_for(self, *texts, seconds=30):
        """Reads on until each of these texts has been printed, and returns all that it read."""
        shown, deadline = b"", time.monotonic() + seconds
        while not all(text in shown for text in texts):
            assert select.select([self.fd], [], [], max(deadline - time.monotonic(), 0))[0], (texts, shown)
            try:
                more = os.read(self.fd, 65536)
            except OSError:
                more = b""
            assert more, ("it ended first", texts, shown)
            shown += more
        return shown

    def exit_code(self):
        return self.child.wait(30)

    def close(self):
        """Hangs up, as closing the window does."""
        if self.fd is not None:
            os.close(self.fd)
            self.fd = None
