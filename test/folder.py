#!/usr/bin/env python3
"""Suspends the built program in the middle of a batch, and takes its output folder away."""
import os
import shutil
import signal
import subprocess
from pathlib import Path


def start(riders, out):
    command = [os.environ["PROGRAM"], "layout", riders, "--out", out]
    return subprocess.Popen(command, stdout=subprocess.DEVNULL)


def files_in(folder):
    return {path.relative_to(folder): path.read_bytes() for path in Path(folder).rglob("*") if path.is_file()}


def exit_code_if_suspended(out, meanwhile):
    run = start("many", out)
    try:
        while not Path(out, "0002/preview.png").exists():
            assert run.poll() is None
        run.send_signal(signal.SIGSTOP)
        os.waitpid(run.pid, os.WUNTRACED)
        assert not Path(out, "ribbon.csv").exists()
        meanwhile()
        run.send_signal(signal.SIGCONT)
        return run.wait()
    finally:
        run.kill()


def replace_folder():
    os.rename("cards", "moved")
    assert start("others", "cards").wait() == 0


def repoint_link():
    os.remove("link")
    os.symlink("cards", "link")


Path("layout").write_text("box 0 0 1012 40 {tint}\n")
Path("many").write_text("tint\n" + "#ff0000\n" * 1000)
Path("others").write_text("tint\n" + "black\n" * 100)
assert start("many", "quiet").wait() == 0 and start("others", "other").wait() == 0
quiet, other = files_in("quiet"), files_in("other")

assert exit_code_if_suspended("cards", replace_folder) == 0
assert files_in("cards") == other, "the second batch was overwritten"
assert files_in("moved") == quiet

os.mkdir("first")
os.symlink("first", "link")
assert exit_code_if_suspended("link", repoint_link) == 0
assert files_in("cards") == other, "the batch behind the link was overwritten"
assert files_in("first") == quiet

assert exit_code_if_suspended("removed", lambda: shutil.rmtree("removed")) == 3
assert not Path("removed").exists()

# An `rm -rf` that races with the run only gets the earlier cards.
assert exit_code_if_suspended("emptied", lambda: shutil.rmtree("emptied/0002")) == 3
assert not Path("emptied/ribbon.csv").exists()
