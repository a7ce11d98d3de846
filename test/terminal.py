"""Runs the built program on a pseudo-terminal, for the scripts beside this."""
import atexit
import fcntl
import os
import pty
import signal
import struct
import subprocess
import sys
import termios
import time

PROGRAM = os.environ["PROGRAM"]
PORTAL = os.path.abspath(os.path.join(os.path.dirname(__file__), "../examples/portal.json"))


def start(*arguments):
    """Returns the process and its keyboard, once the first screen is drawn."""
    keyboard, terminal = pty.openpty()
    fcntl.ioctl(terminal, termios.TIOCSWINSZ, struct.pack("4H", 24, 80, 0, 0))
    program = subprocess.Popen(
        [PROGRAM, *arguments],
        stdin=terminal,
        stdout=terminal,
        stderr=terminal,
        # As its controlling terminal, this one sends it SIGHUP and SIGINT.
        start_new_session=True,
        preexec_fn=lambda: fcntl.ioctl(0, termios.TIOCSCTTY, 0),
    )
    os.close(terminal)
    atexit.register(program.kill)
    signal.signal(signal.SIGALRM, lambda *_: sys.exit("the program hangs"))
    signal.alarm(50)

    wait_for(b"Gross", keyboard)
    return program, keyboard


def wait_for(word, keyboard):
    screen = b""
    while word not in screen:
        screen += os.read(keyboard, 4096)


def wait_for_file(path):
    while not os.path.exists(path):
        time.sleep(0.05)


def read_to_end(keyboard):
    output = b""
    try:
        while piece := os.read(keyboard, 4096):
            output += piece
    except OSError:
        pass  # This is how Linux says that the program has closed the terminal.
    return output


def run(keys, *arguments):
    """Types keys that have to end the program successfully."""
    program, keyboard = start(*arguments)
    os.write(keyboard, keys.encode())
    output = read_to_end(keyboard)
    assert program.wait() == 0, output
