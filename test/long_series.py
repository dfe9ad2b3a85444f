#!/usr/bin/env python3
"""Runs the built program on a library whose books are one long series, as a magazine's issues are."""
import os, subprocess, time

BOOKS, READERS = 3000, 50_000
os.environ["TZ"] = f"NOON{time.gmtime().tm_hour - 12}"
for folder in ["library", "archive", "rack"]:
    os.mkdir(folder)


def write_list(name, header, rows):
    with open(f"library/{name}.csv", "w") as file:
        file.write("\n".join([header, *rows]))


write_list("books", "id,title,series,volume,bytes,file",
           (f"{n},Issue,Weekly,{n},4,{n}" for n in range(BOOKS)))
write_list("readers", "id,name,address", (f"{n},{n},Elm St" for n in range(READERS)))
write_list("wishes", "reader,book",
           (f"{n},{book}" for n in range(READERS) for book in range(BOOKS - 5, BOOKS)))
write_list("history", "reader,book", [])

printed = subprocess.run(
    [os.environ["PROGRAM"], *"--library library --archive archive --rack rack --slots 1".split(),
     *"--records records --pickup 01:00".split()],
    capture_output=True, text=True, check=True, timeout=30).stdout
assert printed.count("has to wait for Issue, volume 0 [0]") == READERS
