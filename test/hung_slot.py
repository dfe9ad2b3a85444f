#!/usr/bin/env python3
"""Hangs a cartridge between its copy and its read-back, and checks that the day goes on.

A lease on a file makes every other open of it wait, as a hung mount would. The simulation can't
show this, since its `dd` opens nothing.
"""
import fcntl, os, shutil, signal, subprocess, sys, time

shutil.copytree(f"{os.path.dirname(__file__)}/../demo", ".", dirs_exist_ok=True)
os.rename("rack/2", "spare")

# This dd holds up the first book until the second has its lease.
os.mkdir("path")
with open("path/dd", "w") as file:
    file.write(f"""#!/bin/sh
: > copied
for _ in $(seq 300); do [ -e leased ] && break; sleep 0.1; done
exec {shutil.which("dd")} "$@"
""")
os.chmod("path/dd", 0o755)

loader = subprocess.Popen(
    [os.environ["PROGRAM"], *"--library library --archive archive --rack rack --slots 2".split(),
     *"--records records --pickup 23:00".split()],
    stdout=open("printed", "w"), stderr=open("messages", "w"),
    env={**os.environ, "TZ": f"NOON{time.gmtime().tm_hour - 12}",
         "PATH": f"{os.getcwd()}/path:{os.environ['PATH']}"})


def wait_for(what, is_so):
    deadline = time.time() + 20
    while not is_so():
        assert time.time() < deadline, f"never saw {what}:\n" + open("messages").read()
        time.sleep(0.05)


try:
    wait_for("the copy", lambda: os.path.exists("copied"))
    opens = []
    signal.signal(signal.SIGIO, lambda *_: opens.append(True))
    book = os.open("rack/1/0002-catriona.txt", os.O_RDWR)
    try:
        fcntl.fcntl(book, fcntl.F_SETLEASE, fcntl.F_WRLCK)
    except OSError as error:
        with open(os.environ["SKIP_FILE"], "w") as file:
            file.write(f"this file system has no leases: {error}")
        sys.exit()

    open("leased", "w").close()
    wait_for("an open of the hung book", lambda: opens)
    os.rename("spare", "rack/2")
    wait_for("the other slot's label", lambda: "C102 is ready" in open("messages").read())
    loader.terminate()
    assert loader.wait(20) == -signal.SIGTERM
finally:
    loader.kill()

label, waiting, _ = open("printed").read().split("\f")
assert "Cartridge C102" in label and "Ann Lee [R1]: no cartridge was ready in time" in waiting
