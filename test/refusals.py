#!/usr/bin/env python3
"""Expects a refusal to name exactly the lowest cap that works, at a size where drafts are given up."""
import os
import sys

sys.dont_write_bytecode = True
import artwork
import plain_png
from checks import fit, smallest_size

# Only a picture of several blocks has drafts given up early, and which ones depends on the cap.
plain_png.write("large.png", artwork.patches(640, 500, 1, 24))
for limit in (0, 4, 255):
    smallest = smallest_size("large", 0, limit)
    assert smallest_size("large", smallest - 1, limit) == smallest
    assert fit("large", "out", smallest, limit).returncode == 0
    assert os.path.getsize("out/large.png") == smallest
