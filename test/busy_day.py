#!/usr/bin/env python3
"""Runs the built program on a large library, while staff swap cartridges and pull some too soon.

It then checks every label against its cartridge. The arguments, for a longer run by hand, are the
number of labels and the size of a book in bytes.
"""
import filecmp, json, os, random, re, signal, subprocess, sys, time

LABELS, BOOK_BYTES = map(int, sys.argv[1:]) if sys.argv[1:] else (100, 500_000)
BOOKS, READERS, SLOTS, IN_ARCHIVE = 100_000, 50_000, 20, 60
random.seed(1)


def write_list(name, header, rows):
    with open(f"library/{name}.csv", "w") as file:
        file.write("\n".join([header, *rows]))


for folder in ["library", "archive", "rack", "out"]:
    os.mkdir(folder)

# Book n is volume n % 5 + 1 of series n // 5. Readers wish for whole series, last volume first.
write_list("books", "id,title,series,volume,bytes,file",
           (f"{n},Title {n},Series {n // 5},{n % 5 + 1},{BOOK_BYTES},{n}" for n in range(BOOKS)))
write_list("readers", "id,name,address,cartridges", (f"{n},{n},Elm St,2" for n in range(READERS)))
write_list("wishes", "reader,book",
           (f"{n},{series * 5 + 4 - volume}" for n in range(READERS)
            for series in random.sample(range(IN_ARCHIVE // 5), 4) for volume in range(5)))
write_list("history", "reader,book",
           (f"{n},{random.randrange(IN_ARCHIVE, BOOKS)}" for n in range(READERS) for _ in range(20)))
for n in range(IN_ARCHIVE):
    with open(f"archive/{n}", "wb") as file:
        file.write(os.urandom(BOOK_BYTES))

started = time.time()
loader = subprocess.Popen(
    [os.environ["PROGRAM"], *f"--library library --archive archive --rack rack --slots {SLOTS}".split(),
     *"--records records --pickup 23:00".split()],
    stdout=open("printed", "w"), stderr=open("messages", "w"),
    env={**os.environ, "TZ": f"NOON{time.gmtime().tm_hour - 12}"})


def is_started(slot):
    return len(os.listdir(f"rack/{slot}")) > 1


in_slot, pulled, made, ready = {}, [], 0, set()
impatience = 25_000 / BOOK_BYTES  # This pulls about the same share early, whatever the size.
try:
    while len(ready) < LABELS:
        assert loader.poll() is None and time.time() < started + 600, open("messages").read()
        ready = set(re.findall(r"(\w+) is ready to mail", open("messages").read()))
        for slot in range(1, SLOTS + 1):
            if slot not in in_slot:
                if not pulled:
                    made += 1
                    os.mkdir(f"out/C{made}")
                    with open(f"out/C{made}/cartridge.json", "w") as tag:
                        json.dump({"serial": f"C{made}", "capacity": 7 * BOOK_BYTES}, tag)
                    pulled.append(f"C{made}")
                in_slot[slot] = pulled.pop(0)
                os.rename(f"out/{in_slot[slot]}", f"rack/{slot}")
            elif in_slot[slot] in ready or (is_started(slot) and random.random() < impatience):
                serial = in_slot.pop(slot)
                os.rename(f"rack/{slot}", f"out/{serial}")
                if serial not in ready:
                    pulled.append(serial)
        time.sleep(0.02)

    memory = re.search(r"VmHWM:\s*(.*)", open(f"/proc/{loader.pid}/status").read())[1]
    loader.terminate()
    assert loader.wait(30) == -signal.SIGTERM
finally:
    loader.kill()

seconds = time.time() - started
for slot, serial in in_slot.items():
    os.rename(f"rack/{slot}", f"out/{serial}")

*labels, waiting, _ = open("printed").read().split("\f")
sent = {}
for label in labels:
    reader, folder = label.split("\n")[0], "out/" + re.search(r"Cartridge (\w+)", label)[1]
    books = [int(book) for book in re.findall(r"\[(\d+)\]", label)]
    names = [f"{at + 1:04}-{book}" for at, book in enumerate(books)]
    assert sorted(os.listdir(folder)) == names + ["cartridge.json"], label
    for name, book in zip(names, books):
        assert filecmp.cmp(f"{folder}/{name}", f"archive/{book}", shallow=False), label
        had = sent.setdefault(reader, set())
        assert book not in had and had >= set(range(book - book % 5, book)), label
        had.add(book)

# Everyone is allowed two cartridges, and nobody's second comes before another's first.
assert len(sent) == len(labels) >= LABELS
assert waiting.count("\n") == 1 + READERS
early = open("messages").read().count("pulled out early")
print(f"{len(labels)} labels and {early} early pulls in {seconds:.1f} s, with a peak of {memory}")
