#!/usr/bin/env python3
"""Checks who can read the copies that the built program makes of a sheet."""
import os
import shutil

import terminal

PORTAL = os.path.abspath(os.path.join(os.path.dirname(__file__), "../examples/portal.json"))

os.umask(0o022)
for mode in "600", "640", "644":
    os.mkdir(mode)
    os.chdir(mode)
    shutil.copyfile(PORTAL, "portal.json")
    os.chmod("portal.json", int(mode, 8))

    late, keyboard = terminal.start("portal.json")
    terminal.run("2xoxq", "portal.json")
    os.write(keyboard, b"+q")
    terminal.read_to_end(keyboard)
    assert late.wait() == 1

    modes = {name: f"{os.stat(name).st_mode & 0o7777:o}" for name in os.listdir()}
    assert modes == {
        "portal.json": mode,
        "portal.quote.txt": mode,
        "portal.rescue.json": mode,
        "portal.offer.txt": "644",
    }, modes
    os.chdir("..")
