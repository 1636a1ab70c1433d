#!/usr/bin/env python3
"""Runs the built program, $PROGRAM, for a user who has no files yet, or no home at all."""
import os

from support import run

homeless = {name: value for name, value in os.environ.items() if name not in ("HOME", "XDG_STATE_HOME", "XDG_CONFIG_HOME")}
for arguments in [["history"], ["protected"], ["protect", "qgis"]]:
    code, printed, said = run(*arguments, env=homeless)
    assert (code, printed) == (1, "") and "HOME" in said, said

os.mkdir("home")
new_user = {**homeless, "HOME": os.path.abspath("home")}
assert run("history", env=new_user) == (0, "", "")
assert run("protected", env=new_user) == (0, "", "")

# Linux's pids stop at 2^22.
assert run("watch", "--under", "4999999", env=new_user) == (1, "", "sure-enough: there's no process 4999999\n")
assert os.listdir("home") == []
