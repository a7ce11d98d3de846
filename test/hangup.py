#!/usr/bin/env python3
"""Hangs up on the built program while it's busy with keys that were typed ahead, and checks that a
change that it had already made is in the sheet's file."""
import json
import os
import signal

import terminal

tasks = [{"name": f"task {n}", "days": {"low": 1, "likely": 2, "high": 9}} for n in range(2000)]
with open("large.json", "w") as file:
    json.dump({"tasks": tasks}, file)

program, keyboard = terminal.start("large.json")

# The export shows that the deletion is done. The other keys would take minutes.
os.write(keyboard, b"dx" + b"+-" * 500)
terminal.wait_for_file("large.quote.txt")
program.send_signal(signal.SIGHUP)
os.close(keyboard)
program.wait()

with open("large.json") as file:
    saved = json.load(file)["tasks"]
assert [task["name"] for task in saved] == [task["name"] for task in tasks[1:]], len(saved)
