#!/usr/bin/env python3
"""Types a sheet into the built program on a pseudo-terminal, and checks what it saves and exports."""
import fcntl
import json
import os
import pty
import signal
import struct
import subprocess
import termios

signal.alarm(50)
PROGRAM = os.environ["PROGRAM"]

# The sheet is outside the working folder, as one on a shared disk would be.
os.mkdir("desk")
os.chdir("desk")
SHEET = "../shop.json"

keyboard, terminal = pty.openpty()
fcntl.ioctl(terminal, termios.TIOCSWINSZ, struct.pack("4H", 24, 80, 0, 0))
program = subprocess.Popen([PROGRAM, SHEET], stdin=terminal, stdout=terminal)
os.close(terminal)

screen = b""
while b"Gross" not in screen:
    screen += os.read(keyboard, 4096)

add_risk = "\taLate API\t30\t50\r"
add_task = "\t\taPłatności\t10\t10\t10\r"
mark_export_and_quit = "1xq"
os.write(keyboard, (add_risk + add_task + mark_export_and_quit).encode())
try:
    while os.read(keyboard, 4096):
        pass
except OSError:
    pass  # This is how Linux says that the program has closed the terminal.
assert program.wait() == 0

with open(SHEET, "rb") as file:
    tasks = json.load(file)["tasks"]
assert [(task["name"], task["risks"]) for task in tasks] == [("Płatności", ["Late API"])], tasks

with open("shop.quote.txt", "rb") as file:
    quote = file.read()
assert "22 500,00 zł".encode() in quote, quote
assert quote == subprocess.check_output([PROGRAM, SHEET, "--print"])
