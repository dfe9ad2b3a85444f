# Notes

## Open questions
- **Does a wish for volume 3 ask for volumes 1 and 2?** Taken as no, since loads come from wish lists. The wish is held, and the waiting list names the volume that's in the way.
- **Does a volume that the catalog lacks hold up the later ones?** Taken as no, since it could never be sent.
- **Who is "still waiting"?** Taken as a reader who has an unfilled wish and got fewer cartridges today than they're allowed.
- **How is a returned cartridge told from one that was never mailed?** The spec has no check-in. A labeled cartridge is left alone until the day after it's seen to leave the rack, and is then taken as returned. If it's seen in any slot again before that, it wasn't mailed, and has to leave again. One that's taken out, misses the mail and isn't seen again until a later day is still taken as returned, and is erased. Its books count as sent, so its reader then gets the next volume without them. It also errs the other way: one that's mailed after the run has ended, and is back by the next run, is taken as unmailed. A list of the serials that really went, or a check-in, would settle both. A least number of days for a round trip would only narrow the first.
- **How long may the archive take over one book?** Taken as no limit, since a slow archive can't be told from a stuck one. Each slot whose load has that book waits, without a message, while other readers could have been served, and four such books stop all fetching. The waiting list is still printed. With a limit, the book would be left out as a missing one is.
- **What if the ledger is lost, or `--records` is mistyped?** Taken as a first day: labels start again at 1, books are sent again, and labeled cartridges are erased. The alternative is to refuse to start without a ledger, unless an option says that it's the first day.
- **Which file system do the cartridges have?** Taken as one that allows any name that the archive does. FAT refuses characters such as `:` and `?`, so there such a book would fail on every cartridge. The alternative is to replace them.
- **What are the rack, the archive and the printer?** Taken as a folder for each slot, a folder with one file for each book, and standard output.

## Rules that must always hold
1. A label is only printed for a cartridge that was read back and found right, and it lists exactly what's on it.
2. I never get a volume ahead of an earlier one that I haven't read and haven't been sent, even when a copy fails.
3. I get whole books that I asked for, and none of them twice.
4. A cartridge that was pulled out early is erased before it's used again, and a labeled one isn't erased before it has had its chance to be mailed.
5. A book is fetched once, however many slots need it.
6. By pickup, every reader who is owed a cartridge has a label or is on the waiting list.

## Other rules
- Everyone gets one cartridge before anyone gets two. Among equals, whoever has gone longest without one is first, and then the order of readers.csv decides. A reader for whom nothing fits is passed over for that cartridge.
- A reader keeps their place after a pull or one failed copy. After every second failed copy in a run they go behind the others, so that one bad load can't take every cartridge.
- Wishes are taken in order, and one that doesn't fit is skipped for a smaller one. A wish for a late volume brings forward the earlier ones that are wished for.
- A book counts as sent once it has a label. A wish for a book that was read or sent is ignored.
- A series' name is compared without regard to case, extra spaces, the kind of space, or invisible characters. Any other difference, such as a curly apostrophe for a straight one, makes it another series.
- Ids have to match exactly, apart from any kind of space around them and invisible characters.
- A bad row stops the run before it starts. That includes two books with one id, one file or one place in a series, and a wish from an unknown reader. A wish for an unknown book just stays unfilled, and an unknown reader's history is ignored.
- On a cartridge, a book's file has its place in the load in front, as in `0001-emma.txt`. A name that would pass 255 bytes loses its start.
- Columns that the program doesn't know are ignored, so with `cartridges` spelled any other way, everyone is allowed 1.
- A book that's missing from the archive or the wrong size is left out of loads, and is tried again within five minutes. The rest of the load goes without it.
- "Fetched once" is for one run. The cache is emptied at the start and at the end.
- A cartridge whose copy fails isn't tried again until it's taken out and put back, even if the fault was elsewhere, as when `dd` is missing or a file was deleted from the cache. One with nothing to carry is left as it is, and gets a load if one turns up.
- A labeled cartridge that's seen again is checked against its label, by its files' names and sizes. If they differ, as when another cartridge has a copy of its tag, the staff are told not to mail it. It's left as it is while that serial is being kept, and doesn't count as put back. One that can't be checked does count.
- Slots are looked at twice a second. A pull that's undone between two looks may not be noticed, and the read-back then decides.
- After a crash, the last label may be printed again, with the same number and words.
- A run that starts after copying should have stopped loads nothing, and prints any label that's owed and the waiting list.
- If the ledger or the printer fails, the run stops without a waiting list. The next run prints it.
- A second run on the same rack or records is refused. So is one that has another of its folders inside the rack or the cache.
