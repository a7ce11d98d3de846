"""Runs the built program on a pseudo-terminal, for the scripts beside this."""
import atexit
import fcntl
import os
import pty
import signal
import struct
import subprocess
import sys
import termios

PROGRAM = os.environ["PROGRAM"]


def start(*arguments):
    """Returns the process and its keyboard, once the first screen is drawn."""
    keyboard, terminal = pty.openpty()
    fcntl.ioctl(terminal, termios.TIOCSWINSZ, struct.pack("4H", 24, 80, 0, 0))
    program = subprocess.Popen([PROGRAM, *arguments], stdin=terminal, stdout=terminal)
    os.close(terminal)
    atexit.register(program.kill)
    signal.signal(signal.SIGALRM, lambda *_: sys.exit("the program hangs"))
    signal.alarm(50)

    screen = b""
    while b"Gross" not in screen:
        screen += os.read(keyboard, 4096)
    return program, keyboard


def run(keys, *arguments):
    """Types keys that have to end the program successfully."""
    program, keyboard = start(*arguments)
    os.write(keyboard, keys.encode())
    try:
        while os.read(keyboard, 4096):
            pass
    except OSError:
        pass  # This is how Linux says that the program has closed the terminal.
    assert program.wait() == 0
