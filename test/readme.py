#!/usr/bin/env python3
"""Runs README.md's examples in order on the built server, and expects the replies that it shows."""
import os, re, shutil, subprocess
from client import *

if not shutil.which("curl"):
    with open(os.environ["SKIP_FILE"], "w") as reason:
        reason.write("the examples need curl")
    raise SystemExit(0)

with open(os.path.join(os.path.dirname(__file__), "..", "README.md"), encoding="utf-8") as readme:
    session = "".join(re.findall(r"```sh\n(.*?)```", readme.read(), re.DOTALL))

with Server(password="a long password"):
    commands = session.replace("127.0.0.1:8080", os.environ["URL"])
    replies = subprocess.check_output(["sh", "-e", "-c", commands], encoding="utf-8").splitlines()

shown = re.findall(r"^# (.*)", session, re.MULTILINE)
assert len(replies) == len(shown) > 0, replies
for reply, comment in zip(replies, shown):
    assert re.fullmatch(".*".join(map(re.escape, comment.split("…"))), reply), (comment, reply)
