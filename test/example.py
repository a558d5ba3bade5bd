#!/usr/bin/env python3
"""Runs README.md's example as it's shown, on an empty database. Each piece of a reply that its
text quotes has to be printed, and in that order."""
import os
import pathlib
import re
import subprocess

from service import ADMIN, PORTS, started

readme = (pathlib.Path(__file__).parent.parent / "README.md").read_text()
example = readme.split("\n## An example\n")[1].split("\n## ")[0]
commands = "".join(re.findall(r"```sh\n(.*?)```", example, re.DOTALL))
quoted = re.findall(r'`("\w+":[^`]+)`', example)
assert quoted

with started(PORTS[:1]):
    env = {**os.environ, "ADMIN_TOKEN": ADMIN}
    printed = subprocess.check_output(["sh", "-ec", commands], env=env, text=True, timeout=120)

assert re.search(".*".join(map(re.escape, quoted)), printed, re.DOTALL), (quoted, printed)
assert printed.count('"error"') == 1, printed
