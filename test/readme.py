#!/usr/bin/env python3
"""Runs README.md's examples in order, and checks that they print what their comments show."""
import os
import re
import shutil
import subprocess
import sys
from pathlib import Path

sys.dont_write_bytecode = True
from harness import Server

if not all(map(shutil.which, ("bash", "curl", "jq"))):
    Path(os.environ["SKIP_FILE"]).write_text("the examples need bash, curl and jq")
    sys.exit()

readme = (Path(__file__).resolve().parent.parent / "README.md").read_text()
examples = "".join(re.findall(r"```sh\n(.*?)```", readme, re.DOTALL))
with Server():
    script = examples.replace(":8080", ":" + os.environ["PORT"])
    printed = subprocess.check_output(["bash", "-ec", script], text=True).splitlines()
assert printed and printed == re.findall(r"  # (.*)", examples), printed
