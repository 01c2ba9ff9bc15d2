# Reviews

## 2027-01-08, at c13bafa
I found two bugs, both of speed. I found no wrong byte or name, and no panic.

### Bugs
**1. Undoing many rewrites of one file takes minutes, and most of the machine's memory.** A mail merge writes each of 100,000 letters, of 1 to 8 KB, over the same file:

```sh
undofs v.img format --history 1G
echo 'Dear parent' | undofs v.img write letter -s setup
python3 -c "for i in range(100000): print('write letter', 'x' * (1000 + i * 37 % 7000))" |
  undofs v.img run -s merge
undofs v.img undo merge
```

- Right: a second or so, and little memory. The job itself took 2.4 s, nobody else touched the file, and README.md gives 0.4 s for undoing 300,000 changes.
- Seen: the right result, after **116 s and 16 GB**, on a machine with 24 GB. An ordinary computer hasn't the memory for this undo. 25,000 such letters took 26 s and 3.5 GB, and 100,000 of one length took 8 s and 1.4 GB. Within the default 64M of history, 12,000 letters of random lengths took 7 s and 1 GB.

**2. A script that patches one file out of order takes minutes.** A job updates each of the 500,000 rows of a 25 MB file:

```sh
undofs v.img format
head -c 25000000 /dev/zero | undofs v.img write db -s setup
python3 -c "for i in range(500000): print('patch db', i * 7919 % 500000 * 50, 'abcd')" |
  undofs v.img run -s job
```

- Right: seconds. The same patches in ascending order took 0.7 s.
- Seen: **195 s,** and every other command has to wait for a `run`. At random offsets, 50,000 patches took 0.5 s and 200,000 took 11 s.

### For the owner to decide
I saw each of these. They follow README.md or NOTES.md, but could hurt a user. The worst are first.

1. **A low `limit` destroys history, without a word.** With a removal listed as "the name is in use", `limit 64` prints nothing and exits with 0, and the removed file can never be brought back. The ticket says that an undo gives the same result afterward. This is the open question in NOTES.md. Should it refuse, or at least warn?
2. **Undo cuts short a new file that someone has corrected.** The job creates `Dear Ann, see you on 5 May`, and the secretary changes byte 5 to `E`. Undo leaves `Dear E`. The report doesn't mention the bytes that went, and `--originals` saves no copy. Had she moved the file, all of it would have stayed.
3. **Moving a folder doesn't protect what's in it.** The job writes `out/letter`, and the secretary renames `out` to `keep`. Undo leaves `keep` empty.
4. **A file that was filed away is emptied once its creation expires.** The job creates `letter` and appends to it, and the secretary moves it. When just the creation has expired, undo leaves 0 bytes. It says INCOMPLETE, but lists no conflict.
5. **Undo can swap a readable file for a damaged one.** Flip a bit in the stored original of an overwritten file. Undo says "undone" and exits with 0, and then `cat` fails with "block 3 is damaged". Should undo check the blocks that it puts back?
6. **Reusing a session's name can give a stale "exact" copy.** The job overwrites a form that says `2026`, and is undone. The secretary writes `2027`, the job overwrites it again, and she writes to it once more. `--originals` saves `2026`, as exact, though `2027` is what the job destroyed.
7. **Undo can make a file that nobody wrote.** The job empties `0123456789`, and the secretary appends `ab`. Undo gives `ab23456789`, and lists bytes 0-1.
8. **A pipeline can hang.** While a 5 MB `cat` has output that's unread, a `mkdir` by its reader waits.
9. **Clearing one kind of conflict doesn't help.** The job creates `a` and moves it to `b`. The secretary appends to `b` and makes her own `a`, and the job removes `b`. Undo brings back `b`, and lists the move as "the name is in use". Once `a` is free, a second undo still leaves it at `b`, now because "another session has written to it".

### What else I tried
- About 16,800 random histories through the built program, with up to three sessions, repeated undos, `--originals` and changing limits. Undoing in reverse order gave back the starting files, a dry run printed what the real one did, a second undo changed nothing, and `limit` altered no file.
- An image cut short at every 2 KB, and a bit flipped in each of its blocks. Each file that I read was right, or gave an error.
- 60 kills of a large `run`, each of which left all of it or none. Four writers at once, beside a changing limit, lost nothing.
- An image reached through a link, `cat` piped into `write`, the image written into itself, closed input and a full output.
- Names with `#`, a leading `-`, a no-break space or bytes that aren't UTF-8, scripts with CRLF, twenty spellings of SIZE, and a file of 2^56 bytes.

I didn't try images from earlier builds, or power cuts.

## 2027-01-08, at eba2a27
A second review of the same code, where the first didn't look. I found three more bugs: one wrong result and two of speed.

### Bugs
**1. Undo shortens a file that someone else has sized, and calls it "undone".** The job patches a gap in a sparse file, and the secretary then cuts the file at the end of the patch:

```sh
undofs v.img format
printf ab  | undofs v.img write f -s setup
printf END | undofs v.img write f --at 10 -s setup
printf JJ  | undofs v.img write f --at 4 -s job
undofs v.img truncate f 6 -s secretary
undofs v.img undo job
undofs v.img ls
```

- Right: 6 bytes, `ab` and four zeros, as the same commands give without the job. Bytes 2-5 were in the file before the job, which never touched 2-3, and the secretary kept them. Rule 3 says that what nobody has touched since is restored.
- Seen: "undone: 1 reversed, 0 in conflict", exit 0, and `f` has **2 bytes.** Had she truncated to 7, it would have all 7. Only zeros are lost.

**2. Undoing one write takes four minutes, if the file was built by many appends.**

```sh
undofs v.img format
python3 -c "for i in range(1000000): print('append log row%07d' % i)" | undofs v.img run -s setup
head -c 5000000 /dev/zero | undofs v.img write log --at 0 -s job
undofs v.img undo job
```

- Right: under a second. The write took 0.5 s, and undoing the same write to the second half of this 10 MB file (`--at 5000000`) took 0.4 s.
- Seen: the right bytes, after **244 s.** With 400,000 rows, the first half took 40 s. Unlike in the first review's two bugs, the job makes just one change.

**3. After a job nests folders deeply, each command takes a minute just to start.** A runaway job wraps a folder in a new one, 100,000 times:

```sh
undofs v.img format
undofs v.img mkdir a -s setup
python3 -c "for i in range(100000): print('mkdir t\nmv a t/a\nmv t a')" | undofs v.img run -s job
undofs v.img sessions
undofs v.img undo job
```

- Right: about a second each. The job took 0.5 s, and README.md gives 0.1 s for loading 100,000 files and 0.4 s for undoing 300,000 changes.
- Seen: **67 s** for `sessions` and **70 s** for the undo, whose report was right. `sessions` took 2 s at a depth of 20,000, and 16 s at 50,000. This is the least likely of the three.

### For the owner to decide
I saw each of these, and the worst are first.

1. **An incomplete undo can destroy the only copy that's left.** The job saves a 70 MB video as many programs do, by truncating it to 0 and writing it again. The truncation is too large for the default history, and warns. Undo then reverses the write, and leaves 0 bytes for good. It says INCOMPLETE, but lists no conflict, and `--originals` saves nothing. If the job removes the video and writes it under a new name, undo leaves no file at all. If it writes `tmp` and moves that over `video`, undo only renames it back to `tmp`. Should an incomplete undo change nothing unless it's told to?
2. **A command that exits with 1 may have happened.** If the disk fails on the last sync, `write --append` says "the system reported an error", but the bytes are there, so trying again would add them twice. `run`, `mv`, `rm`, `undo` and `limit` can also fail after taking effect. Rule 7 holds, but the message doesn't say which way it went.
3. **Shortening a new file doesn't keep what's left.** The job creates `Dear Ann, JUNK`, and the secretary truncates it to `Dear Ann`. Undo leaves 0 bytes, lists only bytes 8-13, and saves no copy. This is a worse case of the first review's second item.
4. **A change that touches no byte isn't recorded.** The job creates an empty file, and the secretary writes it again, empty. Undo removes it, with no conflict. Likewise, if the job grows a file to 7 bytes and she truncates it to 7, undo still shrinks it.
5. **A report can be too long to read.** After 3,000 rewrites of a 10 KB file and 1,000 one-byte edits by the secretary, undo printed 187 MB, since it lists each edit once for each rewrite.

### What else I tried
- **Earlier builds:** 2,375 random volumes made by 479a0e8, 5583eb8, 535aff6 or b4afb3f, and then changed, given new limits and undone by this build. Every file read back. Where nothing had expired, the undos and exact copies matched those of a volume that this build made.
- **Power cuts:** 9,905 images made from the built program's traced writes, with the sectors since the last sync kept, dropped or torn at random, and some cut again in the next command. Each had the old state or the new one, in its files and in what undo then did. So did 3,057 runs with a write or a sync set to fail.
- **A replay without the job:** 58,061 files that undo listed no conflict for. The 106 that differed did so only in trailing zeros, and those that I read were like item 4.
- An image replaced while a writer waited, or overwritten during `cat`, each of which gave an error. Six `format`s at once, and closed output and error streams.
- A 4.4 GB file, 10,000 sessions, 300 names rotated 1,000 times, odd offsets, and scripts with NUL, CR or a byte order mark.

I didn't check README.md's list of what's proved, as the issue said to skip that.
