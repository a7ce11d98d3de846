#!/usr/bin/env python3
"""Ends the built program while it says NOT SAVED, and checks that its sheet is in a rescue file."""
import contextlib
import json
import os
import shutil
import signal
import subprocess
import tempfile
import termios
import time

import terminal

TOP = os.getcwd()
SHEET = "plans/portal.json"


def new_desk():
    os.chdir(tempfile.mkdtemp(dir=TOP))
    os.mkdir("plans")
    shutil.copyfile(terminal.PORTAL, SHEET)


def late_leads(count):
    """Another lead raises the confidence, and then each of these lowers it and sees NOT SAVED."""
    leads = [terminal.start(SHEET) for _ in range(count)]
    terminal.run("+q", SHEET)
    for _, keyboard in leads:
        os.write(keyboard, b"-")
        terminal.wait_for(b"SAVED", keyboard)
    return leads


def load(path):
    with open(path, "rb") as file:
        return json.load(file)


def check_quote(path, confidence, net):
    quote = subprocess.check_output([terminal.PROGRAM, path, "--print"]).decode()
    assert f"Confidence is {confidence}%" in quote and f"Net price    {net}" in quote, quote


def closed_terminal():
    [(program, keyboard)] = late_leads(1)
    os.close(keyboard)
    assert program.wait() == -signal.SIGHUP
    check_quote(SHEET, 81, "194 608,00 zł")
    check_quote("portal.rescue.json", 79, "191 984,00 zł")


def names_taken_by_a_pipe_and_a_link_out():
    os.mkfifo("portal.rescue.json")
    os.symlink("../elsewhere", "portal.rescue-2.json")
    [(program, keyboard)] = late_leads(1)
    os.write(keyboard, b"q")
    assert b"portal.rescue-3.json" in terminal.read_to_end(keyboard) and program.wait() == 1
    assert not os.path.exists("../elsewhere")
    check_quote("portal.rescue-3.json", 79, "191 984,00 zł")


def piped_in():
    os.mkfifo("piped.json")
    sender = subprocess.Popen(["cp", terminal.PORTAL, "piped.json"])
    program, keyboard = terminal.start("piped.json")
    assert sender.wait() == 0
    os.write(keyboard, b"xq")
    assert (
        b"estimate: can't save the sheet, so it's kept in piped.rescue.json: "
        b"its file no longer opens as a sheet"
    ) in terminal.read_to_end(keyboard)
    assert program.wait() == 0 and os.path.exists("piped.quote.txt")
    check_quote("piped.rescue.json", 80, "193 296,00 zł")


def several_leads_at_once():
    leads = late_leads(8)
    for number, (_, keyboard) in enumerate(leads):
        os.write(keyboard, b"aLead %d\t1\t1\t1\r" % number)
        terminal.wait_for(b"rose", keyboard)
    for program, _ in leads:
        program.terminate()
    assert all(program.wait() == -signal.SIGTERM for program, _ in leads)

    names = ["portal.rescue.json"] + [f"portal.rescue-{number}.json" for number in range(2, 9)]
    added = sorted(load(name)["tasks"][-1]["name"] for name in names)
    assert added == [f"Lead {number}" for number in range(8)], added


def closed_while_busy():
    sheet = load(SHEET)
    sheet["terms"]["trials"] = 1_000_000
    with open(SHEET, "w") as file:
        json.dump(sheet, file)

    [(program, keyboard)] = late_leads(1)
    os.remove(SHEET)  # The other lead's save would block the export.
    os.write(keyboard, b"dx" + b"+-" * 1000)
    terminal.wait_for_file("portal.quote.txt")  # The export shows that the deletion is done.
    os.close(keyboard)

    # This makes the trials that are under way take as long as a far larger sheet's would.
    time.sleep(0.02)
    program.send_signal(signal.SIGSTOP)
    time.sleep(6)
    program.send_signal(signal.SIGCONT)
    assert program.wait() == -signal.SIGHUP
    assert len(load("portal.rescue.json")["tasks"]) == len(sheet["tasks"]) - 1


def ctrl_c_held_down():
    [(program, keyboard)] = late_leads(1)
    while program.poll() is None:
        with contextlib.suppress(OSError):  # The terminal closes as the program ends.
            os.write(keyboard, b"\x03")
        time.sleep(0.0002)
    check_quote("portal.rescue.json", 79, "191 984,00 zł")


def another_lead_stalls_in_a_save():
    program, keyboard = terminal.start(SHEET)
    other, other_keyboard = terminal.start(SHEET)
    os.write(other_keyboard, b"+")
    terminal.wait_for(b"rose", other_keyboard)

    # A save that's under way has a hidden file beside the sheet.
    while len(os.listdir("plans")) == 1:
        other.send_signal(signal.SIGCONT)
        os.write(other_keyboard, b"+-")
        termios.tcflush(other_keyboard, termios.TCIFLUSH)
        time.sleep(0.001)
        other.send_signal(signal.SIGSTOP)
        os.waitpid(other.pid, os.WUNTRACED)

    os.write(keyboard, b"-")
    time.sleep(2)  # It draws nothing while it waits for its turn.
    program.terminate()
    assert program.wait() == -signal.SIGTERM
    other.kill()
    check_quote("portal.rescue.json", 79, "191 984,00 zł")


for case in (
    closed_terminal,
    names_taken_by_a_pipe_and_a_link_out,
    piped_in,
    several_leads_at_once,
    closed_while_busy,
    ctrl_c_held_down,
    another_lead_stalls_in_a_save,
):
    new_desk()
    case()
