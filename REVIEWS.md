# Reviews

## 2027-01-08, at c13bafa
I found two bugs, both of speed. I found no wrong byte or name, and no panic.

### Bugs
**1. Undoing many rewrites of one file takes minutes, and most of the machine's memory.** A mail merge writes each of 100,000 letters, of 1 to 8 KB, over the same file:

```sh
undofs v.img format --history 1G
echo 'Dear parent' | undofs v.img write letter -s setup
python3 -c "for i in range(100000): print('write letter', 'x' * (1000 + i * 37 % 7000))" |
  undofs v.img run -s merge
undofs v.img undo merge
```

- Right: a second or so, and little memory. The job itself took 2.4 s, nobody else touched the file, and README.md gives 0.4 s for undoing 300,000 changes.
- Seen: the right result, after **116 s and 16 GB**, on a machine with 24 GB. An ordinary computer hasn't the memory for this undo. 25,000 such letters took 26 s and 3.5 GB, and 100,000 of one length took 8 s and 1.4 GB. Within the default 64M of history, 12,000 letters of random lengths took 7 s and 1 GB.

**2. A script that patches one file out of order takes minutes.** A job updates each of the 500,000 rows of a 25 MB file:

```sh
undofs v.img format
head -c 25000000 /dev/zero | undofs v.img write db -s setup
python3 -c "for i in range(500000): print('patch db', i * 7919 % 500000 * 50, 'abcd')" |
  undofs v.img run -s job
```

- Right: seconds. The same patches in ascending order took 0.7 s.
- Seen: **195 s,** and every other command has to wait for a `run`. At random offsets, 50,000 patches took 0.5 s and 200,000 took 11 s.

### For the owner to decide
I saw each of these. They follow README.md or NOTES.md, but could hurt a user. The worst are first.

1. **A low `limit` destroys history, without a word.** With a removal listed as "the name is in use", `limit 64` prints nothing and exits with 0, and the removed file can never be brought back. The ticket says that an undo gives the same result afterward. This is the open question in NOTES.md. Should it refuse, or at least warn?
2. **Undo cuts short a new file that someone has corrected.** The job creates `Dear Ann, see you on 5 May`, and the secretary changes byte 5 to `E`. Undo leaves `Dear E`. The report doesn't mention the bytes that went, and `--originals` saves no copy. Had she moved the file, all of it would have stayed.
3. **Moving a folder doesn't protect what's in it.** The job writes `out/letter`, and the secretary renames `out` to `keep`. Undo leaves `keep` empty.
4. **A file that was filed away is emptied once its creation expires.** The job creates `letter` and appends to it, and the secretary moves it. When just the creation has expired, undo leaves 0 bytes. It says INCOMPLETE, but lists no conflict.
5. **Undo can swap a readable file for a damaged one.** Flip a bit in the stored original of an overwritten file. Undo says "undone" and exits with 0, and then `cat` fails with "block 3 is damaged". Should undo check the blocks that it puts back?
6. **Reusing a session's name can give a stale "exact" copy.** The job overwrites a form that says `2026`, and is undone. The secretary writes `2027`, the job overwrites it again, and she writes to it once more. `--originals` saves `2026`, as exact, though `2027` is what the job destroyed.
7. **Undo can make a file that nobody wrote.** The job empties `0123456789`, and the secretary appends `ab`. Undo gives `ab23456789`, and lists bytes 0-1.
8. **A pipeline can hang.** While a 5 MB `cat` has output that's unread, a `mkdir` by its reader waits.
9. **Clearing one kind of conflict doesn't help.** The job creates `a` and moves it to `b`. The secretary appends to `b` and makes her own `a`, and the job removes `b`. Undo brings back `b`, and lists the move as "the name is in use". Once `a` is free, a second undo still leaves it at `b`, now because "another session has written to it".

### What else I tried
- About 16,800 random histories through the built program, with up to three sessions, repeated undos, `--originals` and changing limits. Undoing in reverse order gave back the starting files, a dry run printed what the real one did, a second undo changed nothing, and `limit` altered no file.
- An image cut short at every 2 KB, and a bit flipped in each of its blocks. Each file that I read was right, or gave an error.
- 60 kills of a large `run`, each of which left all of it or none. Four writers at once, beside a changing limit, lost nothing.
- An image reached through a link, `cat` piped into `write`, the image written into itself, closed input and a full output.
- Names with `#`, a leading `-`, a no-break space or bytes that aren't UTF-8, scripts with CRLF, twenty spellings of SIZE, and a file of 2^56 bytes.

I didn't try images from earlier builds, or power cuts.
