#!/usr/bin/env python3
"""Runs the example in README.md on the built program, and expects the replies that it shows."""
import os
import re
import subprocess
from pathlib import Path

from service import ADMIN, with_server

README = Path(__file__).resolve().parent.parent / "README.md"


def read_example():
    """Returns each command with its reply. A command goes on in the indented lines below it."""
    session = "".join(re.findall(r"^```console\n(.*?)^```", README.read_text("utf-8"), re.M | re.S))
    return re.findall(r"^\$ (.*\n(?: .*\n)*)((?:[^$\n].*\n)*)", session, re.M)


def matches(shown, reply):
    """README.md wraps a long reply, and has an ellipsis for each part that it leaves out."""
    pieces = re.sub(r"\n *", "", shown).split("…")
    return re.fullmatch(".*".join(map(re.escape, pieces)), reply.strip())


def run_example():
    example = read_example()
    assert example, "README.md has no example"
    script = "".join(f"{command}printf '\\0'\n" for command, _ in example)
    env = {**os.environ, "ADMIN_TOKEN": ADMIN}
    output = subprocess.check_output(["sh", "-e"], input=script, env=env, encoding="utf-8")
    for (command, shown), reply in zip(example, output.split("\0")[:-1], strict=True):
        assert matches(shown, reply), f"{command}replied {reply}"


with_server(run_example)
