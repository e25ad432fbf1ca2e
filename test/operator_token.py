#!/usr/bin/env python3
"""The server doesn't start unless the operator has a token that's too long to guess."""
import os
import subprocess

others = {name: value for name, value in os.environ.items() if name != "ADMIN_TOKEN"}
for settings in [others, {**others, "ADMIN_TOKEN": "x" * 15}]:
    ended = subprocess.run([os.environ["PROGRAM"]], env=settings, capture_output=True, text=True, timeout=60)
    assert ended.returncode == 2 and "ADMIN_TOKEN" in ended.stderr, ended
