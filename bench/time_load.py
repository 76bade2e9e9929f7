"""Times a build on the load from make_load.py: python3 bench/time_load.py PROGRAM FOLDER

Two builds that give the same answers print the same digests.
"""
import hashlib
import os
import subprocess
import sys
import time

program, folder = sys.argv[1:]
index = f"{folder}/{os.path.basename(program)}.idx"
seconds, peaks, runs, digests = {}, {}, {}, {}


def run(kind, *arguments):
    with open(f"{folder}/output", "w+b") as output:
        start = time.perf_counter()
        child = subprocess.Popen([program, *arguments], stdout=output, stderr=output)
        _, status, usage = os.wait4(child.pid, 0)
        seconds[kind] = seconds.get(kind, 0) + time.perf_counter() - start
        peaks[kind] = max(peaks.get(kind, 0), usage.ru_maxrss)
        runs[kind] = runs.get(kind, 0) + 1

        digest = digests.setdefault(kind, hashlib.sha256())
        digest.update(str(status).encode())
        output.seek(0)
        while piece := output.read(1 << 16):
            # The last thing that `index` prints is the file's size, which depends on the format.
            digest.update(piece.rsplit(b", ", 1)[0] if kind == "index" else piece)


run("index", "index", f"{folder}/journal", "-o", index)
with open(f"{folder}/queries", encoding="utf-8") as queries:
    for line in queries:
        kind, query, *limit = line.rstrip("\n").split("\t")
        run(kind, "search", index, query, *(["--limit", *limit] if limit else []))

for kind, count in runs.items():
    print(f"{kind:10} {count:4} x {1000 * seconds[kind] / count:8.1f} ms",
          f"{peaks[kind] // 1024:5} MB  {digests[kind].hexdigest()[:12]}")
print(f"{sum(seconds.values()):.2f} s in all, with an index of {os.path.getsize(index):,} bytes")
