"""Times a build on the stickers that draw.py made: python3 bench/run.py PROGRAM FOLDER [ROUNDS]

Each line ends with a digest of all that was printed and written, so two builds can be compared.
"""
import hashlib
import os
import pathlib
import subprocess
import sys
import tempfile
import time

# Most are about 5% above the smallest size. Each kind has one that's refused, and one that's kept exact.
CAPS = {
    "flat": ("7.9K", "8.3K", "5K", "200K", "26.5K", "28.2K"),
    "soft": ("8.6K", "7.4K", "7.9K", "5K", "25.8K", "2M"),
    "sheer": ("7.8K", "7.9K", "7.7K", "200K", "23.2K", "15K"),
    "glow": ("7.5K", "7.6K", "7.3K", "5K", "2M", "21K"),
    "grainy": ("8.2K", "7.4K", "7.3K", "400K", "31K", "20K"),
}


def fit(program, sticker, cap):
    """Returns the seconds on the clock and on the cores, the peak megabytes and the digest."""
    with tempfile.TemporaryDirectory() as folder:
        os.symlink(sticker, f"{folder}/in.png")
        start = time.monotonic()
        command = [program, "in.png", "out", "--cap", cap]
        child = subprocess.Popen(command, cwd=folder, stdout=subprocess.PIPE, stderr=subprocess.STDOUT)
        printed = child.stdout.read()
        _, status, usage = os.wait4(child.pid, 0)
        seconds = time.monotonic() - start
        written = b"".join(path.read_bytes() for path in sorted(pathlib.Path(folder).glob("out/*")))
    digest = hashlib.sha256(repr((status, printed, written)).encode()).hexdigest()[:8]
    return seconds, usage.ru_utime + usage.ru_stime, usage.ru_maxrss / 1024, digest


program, stickers = map(os.path.abspath, sys.argv[1:3])
rounds = int(sys.argv[3]) if sys.argv[3:] else 1
results = []
for kind, caps in CAPS.items():
    for number, cap in enumerate(caps):
        results.append(min(fit(program, f"{stickers}/{kind}{number}.png", cap) for _ in range(rounds)))
        print("{:8} {:>6} {:7.3f} s {:7.3f} s of CPU {:4.0f} MB {}".format(f"{kind}{number}", cap, *results[-1]))

seconds, cpu, peaks, digests = zip(*results)
digest = hashlib.sha256("".join(digests).encode()).hexdigest()[:8]
print(f"{'all':15} {sum(seconds):7.3f} s {sum(cpu):7.3f} s of CPU {max(peaks):4.0f} MB {digest}")
