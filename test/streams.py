#!/usr/bin/env python3
"""Has the built program, $PROGRAM, save an index with its streams arranged in every way.

A run that succeeds leaves exactly the index at -o, and one that's refused leaves an old one whole.
"""
import itertools
import os
import socket
import subprocess
from pathlib import Path

import tool


def index(journal, out, **streams):
    return tool.attempt("index", journal, "-o", out, **streams).returncode


def index_of(name, title, formula):
    tool.write_journal(name, [(title, [formula])])
    tool.run("index", name, "-o", f"{name}.idx")
    return Path(f"{name}.idx").read_bytes()


old, new = index_of("longer", "Old", "r = sqrt(x^2 + y^2)"), index_of("right", "New", "x")
tool.write_journal("wrong", [("New", ["x +"])])
target, other = Path("target"), Path("other")
os.symlink("target", "link")
STREAMS = {"/dev/stdout": 1, "/dev/fd/1": 1, "/dev/stderr": 2, "/dev/fd/3": 3}

# Each way of sending some of the descriptors 1 to 3 to the target. `@` is how a file is opened.
WAYS = ["1@", "2@", "3@", "1@ 2>&1", "1@ 2@", "3@ 1>&3", "3@ 2>&3", "3@ 1>&3 2>&3"]

for out, way, mode, before, journal in itertools.product(
        [*STREAMS, "target", "link"], WAYS, [">>", "<>"], [b"", old], ["right", "wrong"]):
    redirected = {int(word[0]) for word in way.split()}
    if out in STREAMS and STREAMS[out] not in redirected:
        continue
    target.write_bytes(before)
    redirections = way.replace("@", f"{mode} target")
    command = f'"$PROGRAM" index {journal} -o {out} > other 2>&1 {redirections}'
    code = subprocess.run(command, shell=True).returncode

    case = (command, len(before), code)
    is_added = before and out in STREAMS and redirected != {3}
    is_link_to_stream = out == "link" and redirected != {3}  # io.save refuses those
    if journal == "right" and not is_added and not is_link_to_stream:
        assert code == 0 and target.read_bytes() == new, case
        if not redirected & {1, 2}:
            assert b"1 article" in other.read_bytes(), case
    elif 2 not in redirected or (before and out != "target"):
        assert code == 2 and target.read_bytes() == before, case
        assert 2 in redirected or b"shapes: " in other.read_bytes(), case
    else:
        # Errors go where they were sent: to an empty file, or to one that -o names directly.
        error = b"wrong:2:4: " if journal == "wrong" else b"shapes: link"
        assert code == 2 and error in target.read_bytes(), case

# Both streams may share a pipe or a socket.
for out in ["/dev/stdout", "/dev/stderr"]:
    for reading, writing in [os.pipe(), [end.detach() for end in socket.socketpair()]]:
        assert index("right", out, stdout=writing, stderr=writing) == 0
        os.close(writing)
        with open(reading, "rb") as received:
            assert received.read() == new, out

# A file that was emptied after the stream had written to it would get a gap before the index.
with open(target, "wb", buffering=0) as stream:
    stream.write(old)
    stream.truncate(0)
    code = index("right", "/dev/stdout", stdout=stream, stderr=subprocess.DEVNULL)
    assert code == (0 if target.read_bytes() == new else 2)
