#!/usr/bin/env python3
"""Gives the built program nowhere to print its summary, and expects the exit code for a failed write."""
import os
import subprocess
import sys

sys.dont_write_bytecode = True
import artwork
import plain_png

plain_png.write("a.png", artwork.static(4, 4))
reader, unread_pipe = os.pipe()
os.close(reader)

for folder, output in {"full": os.open("/dev/full", os.O_WRONLY), "closed": unread_pipe}.items():
    command = [os.environ["PROGRAM"], "a.png", folder, "--cap=9K"]
    run = subprocess.run(command, stdout=output, stderr=subprocess.PIPE, text=True, timeout=60)
    assert run.returncode == 3, run
    assert run.stderr.startswith("fit-sticker: the files were saved, but the summary was lost: "), run
    assert sorted(os.listdir(folder)) == ["a.on-dark.png", "a.on-light.png", "a.png"]
