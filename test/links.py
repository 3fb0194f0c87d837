#!/usr/bin/env python3
"""Leads each output to the original by a link, on a real disk, and expects nothing to be written."""
import os
import pathlib
import subprocess
import sys
import tempfile

sys.dont_write_bytecode = True
import artwork
import plain_png


def expect_refusal(root, folder, exit_code):
    def files():
        return {path: path.read_bytes() for path in root.glob("*/*")}

    before = files()
    command = [os.environ["PROGRAM"], "art/a.png", folder, "--cap=9K"]
    run = subprocess.run(command, cwd=root, capture_output=True, text=True, timeout=60)
    assert run.returncode == exit_code and files() == before, run


def new_root():
    root = pathlib.Path(tempfile.mkdtemp(dir=".")).resolve()
    (root / "art").mkdir()
    (root / "out").mkdir()
    plain_png.write(root / "art/a.png", artwork.static(4, 4))
    return root


for name in ("a.png", "a.on-light.png", "a.on-dark.png"):
    root = new_root()
    os.link(root / "art/a.png", root / "out" / name)
    expect_refusal(root, "out", 2)

    # A link that leaves the folder is never followed, so this counts as a failure to write.
    root = new_root()
    os.symlink("../art/a.png", root / "out" / name)
    expect_refusal(root, "out", 3)

    # The original is itself a link, to where an output belongs.
    root = new_root()
    os.rename(root / "art/a.png", root / "out" / name)
    os.symlink(f"../out/{name}", root / "art/a.png")
    expect_refusal(root, "out", 2)

root = new_root()
os.symlink("art", root / "alias")
expect_refusal(root, "alias", 2)
