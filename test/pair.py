#!/usr/bin/env python3
"""Checks on a real disk that --print replaces both pages with a matching pair, or changes neither.

It takes root to give a file to a colleague, so anyone else skips those cases. The program then runs
without root's privileges, as an editor's would.
"""
import itertools
import os
import shutil
import subprocess
from pathlib import Path
from stat import S_ISREG

COLLEAGUE = 1234
IS_ROOT = os.geteuid() == 0
AS_EDITOR = ["setpriv", "--bounding-set=-all", "--inh-caps=-all"] if IS_ROOT else []


def start(name, seed):
    command = [*AS_EDITOR, os.environ["PROGRAM"], "-w", "4", "-s", str(seed), "--print", name]
    return subprocess.Popen(command, stdout=subprocess.PIPE, stderr=subprocess.PIPE, text=True)


def finish(run):
    printed, message = run.communicate(timeout=60)
    return run.returncode, printed, message


def pages_of(name):
    return Path(f"{name}.svg").read_text(), Path(f"{name}-solution.svg").read_text()


def listing():
    """Describes everything under work/, closely enough to tell a file from a copy of it."""
    found = {}
    for path in Path("work").rglob("*"):
        stat = path.lstat()
        contents = (stat.st_mtime_ns, path.read_bytes()) if S_ISREG(stat.st_mode) else None
        found[path] = (stat.st_ino, stat.st_mode, stat.st_uid, contents)
    return found


def make_folder(path, kind):
    path.mkdir(parents=True)
    path.chmod({"plain": 0o755, "shared": 0o777, "sticky": 0o1777, "unlistable": 0o333}[kind])
    if kind in ("shared", "sticky"):
        os.chown(path, COLLEAGUE, -1)


def put(path, state, folder):
    """Puts something in a page's place, and returns whether the editor can replace it."""
    if state.startswith("link to "):
        make_folder(Path("work", path.stem), "sticky" if IS_ROOT else "plain")
        path.symlink_to(Path("..", path.stem, "page"))
        return put(Path("work", path.stem, "page"), state.removeprefix("link to "), "sticky")
    if state == "folder":
        path.mkdir()
    elif state != "nothing":
        path.write_text(f"old {path}")
        path.chmod({"mine": 0o640, "read-only": 0o444, "theirs": 0o666}[state])
    if state == "theirs":
        os.chown(path, COLLEAGUE, -1)
    return state in ("nothing", "mine") or (state == "theirs" and folder != "sticky")


def check_run(should_succeed):
    """Returns the run's message."""
    before = listing()
    code, printed, message = finish(start("work/pages/q", 1))
    after = listing()
    if should_succeed:
        assert code == 0 and pages_of("work/pages/q") == PAIRS[1], message
        for page in PAGES:
            path = page.resolve().relative_to(Path.cwd())
            mode = after.pop(path)[1]
            assert path not in before or before.pop(path)[1] == mode
    else:
        assert (code, printed) == (3, "") and message.startswith('wires: "work/'), message
    assert after == before
    shutil.rmtree("work")
    return message


def check_obstacles(folder, states):
    print(folder, *states, sep=", ")
    make_folder(Path("work/pages"), folder)
    blocked = {page: state for page, state in zip(PAGES, states) if not put(page, state, folder)}
    message = check_run(not blocked)

    # A folder in one page's place is named.
    if list(blocked.values()) == ["folder"]:
        [page] = blocked
        assert f'"{page}"' in message, message


def check_one_file(link, target, state):
    """One file can't hold both pages."""
    print(link, "leads to", target, state)
    make_folder(Path("work/pages"), "plain")
    put(target, state, "plain")
    link.symlink_to(target.name)
    check_run(False)


def check_races(folder):
    """Half of the runs reach the same files through links in another folder."""
    print("races in a folder that's", folder)
    make_folder(Path("work/pages"), folder)
    make_folder(Path("work/links"), "plain")
    for page in PAGES:
        Path("work/links", page.name).symlink_to(Path("../pages", page.name))
    for _ in range(50):
        runs = [start(f"work/{['pages', 'links'][seed % 2]}/q", seed) for seed in PAIRS]
        assert [finish(run)[0] for run in runs] == [0] * len(runs)
        assert pages_of("work/pages/q") in PAIRS.values()
    Path("work/pages").chmod(0o755)
    assert set(Path("work/pages").iterdir()) == set(PAGES)
    shutil.rmtree("work")


def pair_for(seed):
    assert finish(start("alone", seed))[0] == 0
    return pages_of("alone")


PAGES = [Path("work/pages/q.svg"), Path("work/pages/q-solution.svg")]
PAIRS = {seed: pair_for(seed) for seed in range(1, 5)}

folders = ["plain", *["shared", "sticky", "unlistable"] * IS_ROOT]
states = ["nothing", "mine", "read-only", "folder", *["theirs"] * IS_ROOT]
states += [f"link to {state}" for state in states]
for folder, *both in itertools.product(folders, states, states):
    check_obstacles(folder, both)
for (link, target), state in itertools.product([PAGES, PAGES[::-1]], ["nothing", "mine"]):
    check_one_file(link, target, state)
for folder in ["plain", "unlistable"]:
    check_races(folder)
