#!/usr/bin/env python3
"""Checks that a long series, such as a magazine's issues, costs no more than a short one.

Each kind of wish list is timed with the same books as one series, and as many series of ten. A run
reads the lists, looks at every reader to fill one cartridge, and prints the waiting list.
"""
import json, os, signal, subprocess, tempfile, time

BOOKS = 3000
os.environ["TZ"] = f"NOON{time.gmtime().tm_hour - 12}"


def write(path, lines):
    os.makedirs(os.path.dirname(path), exist_ok=True)
    with open(path, "w") as file:
        file.write("\n".join(lines))


# Every tenth issue is too large for the cartridge, and holds up those after it. So only the last
# reader, who wants another book, can be served.
def cpu_seconds(length, readers, wishes, history):
    os.chdir(tempfile.mkdtemp(dir=top))
    write("library/books.csv", ["id,title,series,volume,bytes,file", "x,Poems,,,4,x", *(
        f"{n},Issue,{n // length},{n},{5 if n % 10 == 0 else 4},{n}" for n in range(BOOKS))])
    write("library/readers.csv", ["id,name,address", *(f"{n},{n},Elm" for n in range(readers + 1))])
    write("library/wishes.csv", ["reader,book", f"{readers},x", *(
        f"{n},{book}" for n in range(readers) for book in wishes)])
    write("library/history.csv", ["reader,book", *(
        f"{n},{book}" for n in range(readers) for book in history)])
    write("archive/x", ["text"])
    write("rack/1/cartridge.json", [json.dumps({"serial": "C1", "capacity": 4})])

    before = os.times().children_user
    loader = subprocess.Popen(
        [os.environ["PROGRAM"], *"--library library --archive archive --rack rack --slots 1".split(),
         *"--records records --pickup 23:00".split()],
        stdout=open("printed", "w"), stderr=open("messages", "w"))
    try:
        deadline = time.time() + 30
        while "C1 is ready" not in open("messages").read():
            assert time.time() < deadline, "no label in 30 s\n" + open("messages").read()
            time.sleep(0.05)

        loader.terminate()
        assert loader.wait(30) == -signal.SIGTERM
    finally:
        loader.kill()

    label, waiting, _ = open("printed").read().split("\f")
    assert label.endswith("1. Poems [x]\n") and waiting.count("\n") == 1 + readers
    return os.times().children_user - before


top = os.getcwd()
for kind, readers, wishes, history in [
    ("the latest issues", 50_000, range(BOOKS - 5, BOOKS), []),
    ("every issue, from the last", 100, range(BOOKS - 1, -1, -1), []),
    ("the issues after those they've read", 100, range(BOOKS - 100, BOOKS), range(BOOKS - 100)),
]:
    short, long = (cpu_seconds(length, readers, wishes, history) for length in [10, BOOKS])
    print(f"{kind}: {short:.1f} s in short series, and {long:.1f} s in one")
    assert long < 5 * short + 2, kind
