#!/usr/bin/env python3
"""Checks on a real disk that --print replaces both pages with a matching pair, or changes neither.

It takes root to give a file to a colleague, so anyone else skips those cases. The program then runs
without root's privileges, as an editor's would.
"""
import os
import shutil
import subprocess
from pathlib import Path

COLLEAGUE = 1234
IS_ROOT = os.geteuid() == 0
AS_EDITOR = ["setpriv", "--bounding-set=-all", "--inh-caps=-all"] if IS_ROOT else []


def start(name, seed):
    command = [*AS_EDITOR, os.environ["PROGRAM"], "-w", "4", "-s", str(seed), "--print", name]
    return subprocess.Popen(command, stdout=subprocess.PIPE, stderr=subprocess.PIPE, text=True)


def finish(run):
    printed, message = run.communicate(timeout=60)
    return run.returncode, printed, message


def pages_of(name):
    return Path(f"{name}.svg").read_text(), Path(f"{name}-solution.svg").read_text()


def check_sticky_folder():
    os.mkdir("team")
    os.chmod("team", 0o1777)
    assert finish(start("team/q", 1))[0] == 0
    old = pages_of("team/q")
    os.chmod("team/q.svg", 0o666)
    for path in ["team", "team/q.svg"]:
        os.chown(path, COLLEAGUE, -1)
    code, printed, message = finish(start("team/q", 2))
    assert (code, printed) == (3, "") and "team/q.svg" in message
    assert pages_of("team/q") == old
    shutil.rmtree("team")


if IS_ROOT:
    check_sticky_folder()
