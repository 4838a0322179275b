#!/usr/bin/env python3
"""Closes the window while the list for a ward of 10,000 is being drawn, which can take a minute.

Run it after `stet build`.
"""
import os
import runpy
import tempfile
from pathlib import Path

project = Path(__file__).resolve().parent.parent
os.environ.setdefault("PROGRAM", str(project / "tmp" / "main"))
run = runpy.run_path(str(project / "test" / "run.py"))
with tempfile.TemporaryDirectory() as folder:
    os.chdir(folder)
    run["stop_while_busy"]("a list that's slow to draw", "\r", run["close_window"], staff=10000)
