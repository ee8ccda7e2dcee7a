#!/usr/bin/env python3
"""Runs each example in README.md as a user would, and checks that it prints what it says."""
import re
import subprocess
import tempfile
from pathlib import Path

package = Path.cwd()
examples = re.findall(r"^```stet\n(.*?)^```$", (package / "README.md").read_text(), re.M | re.S)
assert examples, "README.md has no examples"

with tempfile.TemporaryDirectory() as project:

    def stet(*arguments):
        return subprocess.check_output(["stet", *arguments], cwd=project, text=True)

    stet("new", ".", "tool", "empty")
    stet("add", str(package), "local/vectorize")
    for example in examples:
        Path(project, "src/main.stet").write_text(example)
        printed = stet("run", "src/main.stet").splitlines()
        promised = re.findall(r"Console\.print\(.*  // (.*)", example)
        assert printed == promised, f"an example printed {printed}, and says {promised}"
