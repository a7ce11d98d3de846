#!/usr/bin/env python3
"""Types a sheet into the built program on a pseudo-terminal, and checks what it saves and exports."""
import json
import os
import subprocess

import terminal

# The sheet is outside the working folder, as one on a shared disk would be.
os.mkdir("desk")
os.chdir("desk")
SHEET = "../shop.json"

add_risk = "\taLate API\t30\t50\r"
add_task = "\t\taPłatności\t10\t10\t10\r"
mark_export_and_quit = "1xq"
terminal.run(add_risk + add_task + mark_export_and_quit, SHEET)

with open(SHEET, "rb") as file:
    tasks = json.load(file)["tasks"]
assert [(task["name"], task["risks"]) for task in tasks] == [("Płatności", ["Late API"])], tasks

with open("shop.quote.txt", "rb") as file:
    quote = file.read()
assert "22 500,00 zł".encode() in quote, quote
assert quote == subprocess.check_output([terminal.PROGRAM, SHEET, "--print"])

# Reading a pipe or a terminal, to see what it holds, would wait for ever.
os.mkfifo("pipe")
for target in "pipe", "/dev/stdout":
    terminal.run("xq", SHEET, "--quote", target)
