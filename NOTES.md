# Notes

## Open questions
- **Does a wish for volume 3 ask for volumes 1 and 2?** Taken as no, since loads come from wish lists. The wish is held, and the waiting list names the volume that's in the way.
- **Does a volume that the catalog lacks hold up the later ones?** Taken as no, since it could never be sent.
- **Who is "still waiting"?** Taken as a reader who has an unfilled wish and got fewer cartridges today than they're allowed.
- **How is a returned cartridge told from one that was never mailed?** The spec has no check-in. A labeled cartridge is left alone until the day after it's seen to leave its slot, and is then taken as returned. So one that misses the mail has to stay in its slot or out of the rack.
- **What are the rack, the archive and the printer?** Taken as a folder for each slot, a folder with one file for each book, and standard output.

## Rules that must always hold
1. A label is only printed for a cartridge that was read back and found right, and it lists exactly what's on it.
2. I never get a volume ahead of an earlier one that I haven't read and haven't been sent, even when a copy fails.
3. I get whole books that I asked for, and none of them twice.
4. A cartridge that was pulled out early is erased before it's used again, and a labeled one isn't erased before it has had its chance to be mailed.
5. A book is fetched once, however many slots need it.
6. By pickup, every reader who is owed a cartridge has a label or is on the waiting list.
