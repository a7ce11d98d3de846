#!/usr/bin/env python3
"""Checks who can read the copies that the built program makes of a sheet."""
import os
import shutil

import terminal


def new_desk(mode):
    os.mkdir(mode)
    os.chdir(mode)
    shutil.copyfile(terminal.PORTAL, "portal.json")
    os.chmod("portal.json", int(mode, 8))


def modes():
    return {name: f"{os.stat(name).st_mode & 0o7777:o}" for name in os.listdir()}


os.umask(0o022)
for mode in "600", "640", "644":
    new_desk(mode)
    late, keyboard = terminal.start("portal.json")
    terminal.run("2xoxq", "portal.json")
    os.write(keyboard, b"+q")
    terminal.read_to_end(keyboard)
    assert late.wait() == 1

    assert modes() == {
        "portal.json": mode,
        "portal.quote.txt": mode,
        "portal.rescue.json": mode,
        "portal.offer.txt": "644",
    }, modes()
    os.chdir("..")

# A copy's owner can always write it, and nobody can run it.
for mode, of_copies in ("400", "600"), ("750", "640"):
    new_desk(mode)
    program, keyboard = terminal.start("portal.json")
    os.write(keyboard, b"x")
    terminal.wait_for_file("portal.quote.txt")
    os.remove("portal.json")
    os.write(keyboard, b"q")
    terminal.read_to_end(keyboard)
    assert program.wait() == 0

    assert modes() == {"portal.quote.txt": of_copies, "portal.rescue.json": of_copies}, modes()
    os.chdir("..")
