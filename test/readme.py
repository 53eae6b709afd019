#!/usr/bin/env python3
"""Runs README.md's example on the built server. It has to print just the lines that are shown."""
import os
import pathlib
import re
import shutil
import subprocess
import sys

from service import VENDOR_KEY, running

if not (shutil.which("curl") and shutil.which("jq")):
    pathlib.Path(os.environ["SKIP_FILE"]).write_text("the example needs curl and jq")
    sys.exit()

readme = (pathlib.Path(__file__).parent.parent / "README.md").read_text(encoding="utf-8")
example = "".join(re.findall(r"^```sh\n(.*?)^```", readme, re.MULTILINE | re.DOTALL))
shown = re.findall(r"^#> (.*)", example, re.MULTILINE)
with running():
    printed = subprocess.check_output(["sh", "-ec", example], stderr=subprocess.STDOUT, text=True,
                                      env={**os.environ, "VENDOR_KEY": VENDOR_KEY})
assert shown and printed.splitlines() == shown, printed
