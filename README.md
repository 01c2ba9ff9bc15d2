# undofs

Reverses one program's writes, moves and deletions on a simulated volume, and keeps what everyone else has done since. The volume is one image file. Every change to it is labeled with a session's name, and what the change displaced is kept in a history of bounded size.

Build it with `stet build -o tmp/undofs`, and put that on your PATH.

## An example
A mail merge wrecks two forms, and the secretary keeps working:

```sh
undofs school.img format --history 16M
undofs school.img run -s setup <<'END'
mkdir forms
write forms/trip  'Trip on 5 May\n'
write forms/lunch 'Lunch order\n'
END
undofs school.img run -s merge <<'END'
write forms/trip 'Dear NAME, Dear NAME\n'
mv forms/trip sent
rm forms/lunch
END
printf 9 | undofs school.img write sent --at 8 -s secretary
echo 'New menu' | undofs school.img write forms/lunch -s secretary
undofs school.img undo merge --verbose
undofs school.img cat forms/trip
```
```text
conflict #3 remove forms/lunch: the name is in use
reversed #2 move forms/trip
conflict #1 write forms/trip, bytes 8-8: changed later by secretary
merge: undone with conflicts: 1 reversed, 2 in conflict, 0 expired
Trip on 9 May
```

All of a write is reversed apart from the bytes that are listed. Once a conflict is cleared, undo can be run again:

```sh
undofs school.img mv forms/lunch forms/menu -s secretary
undofs school.img undo merge
undofs school.img cat forms/lunch
```
```text
conflict #1 write forms/trip, bytes 8-8: changed later by secretary
merge: undone with conflicts: 2 reversed, 1 in conflict, 0 expired
Lunch order
```

If the session created a file, and someone else has since moved it, written to it or truncated it, the session's writes to it stay, and are listed. But if the session then wrote over their edit, that write and its later ones are reversed, unless someone else has moved the file.

## Saving the originals
The trip form is still a mix of the original and the secretary's edit. `--originals` does the same undo, and then saves a copy of each such file in a new folder, as the work of another session:

```sh
undofs school.img undo merge --originals old -s rescue
undofs school.img cat old/forms/trip
```
```text
conflict #1 write forms/trip, bytes 8-8: changed later by secretary
merge: undone with conflicts: 2 reversed, 1 in conflict, 0 expired
saved old/forms/trip: exact
Trip on 5 May
```

A file gets a copy if the session didn't create it, and a write to it or its removal is listed as a conflict. The copy goes under the folder at the file's old path, with `~` added until the name is free. If there are no copies, the folder isn't made.

The copy has the length that the file had before the session's first change, which is its oldest write to it or removal of it in the history. Each byte is what it was before the session first touched it, or else comes from the file as it is now.

| A copy is | If |
|-|-|
| `exact` | The first change wrote over, cut off or removed every byte, and none of the session's changes had expired |
| `pieced together` | It isn't exact, so it may have other sessions' edits in it |
| `pieced together, 4 bytes lost` | Some bytes are in neither the session's history nor the file. They read as zeros |

The copies are ordinary files, and `undo rescue` removes them. Their records can push out the history that they came from, which doesn't harm them. If the folder couldn't be made once the undo is done, the command fails and nothing is undone.

## Commands
Each begins with `undofs IMAGE`, and `write`, `truncate`, `mkdir`, `mv`, `rm` and `run` take `-s SESSION`.

| Command | What it does |
|-|-|
| `format [--history SIZE]` | Creates a volume, with 64M of history by default |
| `limit SIZE` | Changes the history's limit, unless the history takes more than SIZE |
| `limit SIZE --expire` | Changes it even then. **What doesn't fit expires at once,** and can never be undone |
| `write PATH [--at OFFSET \| --append]` | Writes standard input to a file |
| `truncate PATH SIZE`, `mkdir PATH`, `mv FROM TO`, `rm PATH` | The usual. `rm` removes a folder's contents too |
| `run` | Makes all the changes in a script on standard input, or none |
| `ls`, `cat PATH`, `sessions` | Show the files, one file, and the sessions |
| `undo SESSION [--dry-run] [--verbose]` | Reverses a session. **This can't be undone,** so try `--dry-run` first |
| `undo SESSION --partial` | Goes ahead even if some of the session's changes have expired. **This may lose data** |
| `undo SESSION --originals FOLDER -s NAME` | Also saves the originals that it can't put back. NAME can't be SESSION |

A script's lines are quoted as in a shell. They're `write PATH TEXT`, `append PATH TEXT`, `patch PATH OFFSET TEXT`, and `truncate`, `mkdir`, `mv` and `rm` as above. Put a TEXT in single quotes, where `\n` is a line break and `\\` a backslash. Anywhere else the shell's rules take off one level of backslashes first, so `"C:\\new"` has a line break in it.

The exit code is 0 for success, 1 for a failure and 2 for a wrong command line. Undo exits with 3 if there are conflicts, and with 4 if part of the session's history has expired.

If any of a session's changes have expired, `undo` is a dry run unless it's given `--partial`. That reverses the changes that are left, and **can lose the only copy of a file:** it takes away what the session wrote, though what the session had destroyed before that can't come back. If a job saved a large video by truncating it and writing it again, and the truncation has expired, `--partial` leaves 0 bytes for good. If it removed the video and wrote a new one, no file is left. Neither is a conflict, so `--originals` saves no copy. Look at `undo --verbose` first, and copy out what you need.

When the history is full, the oldest changes expire. A change that wouldn't fit even alone still happens, but it expires at once, along with its own session's earlier changes and nobody else's. A command warns on standard error if any of its own changes have expired by the time that it ends, and still exits with 0.

If the records that are due to expire are damaged, the change goes ahead with a warning, and every session's earlier changes expire.

`limit` takes a SIZE as `format --history` does, and prints nothing. If the history fits in it, nothing else changes. Otherwise it changes nothing, says how many bytes the history takes, and exits with 1. With `--expire` it goes ahead: the changes that are too large for SIZE expire, along with their own sessions' earlier ones, and then the oldest do, until the rest fit. Damaged records that are due to expire are treated as above. A larger limit never brings anything back.

## Limits
- A lower limit frees blocks for reuse, but the image file never shrinks. If a change that's too large has to be taken out, the other records are written again, which can grow the file by their size.
- A file that two sessions wrote can end up as a mix of both, which its application may not open. `undo --dry-run` names those files first.
- A large `cat` holds off writers until its output has been read. So a pipeline that changes the volume while it's still reading from `cat` waits forever.
- Moving a folder doesn't protect the new files in it, and a change that touches no byte isn't recorded.
- A very large removal is best made under a session name of its own, since that session's earlier changes expire with it.
- A new file that another session has moved or edited is only safe from undo while its creation is in the history. After that, the writes that are left are reversed as in any older file. For the same reason, a file whose creation has expired may get a copy.
- A write that was recorded before undofs had `--originals` only tells the file's length if it ran past the end, from inside the file or from offset 0. If a first change doesn't tell, the copy is never called exact. It ends at the last byte that can be found for it, short of any that the change found to be past the end.
- An undofs from before `--originals` takes this version's records for damage, including those that `limit` has written again. One from before `--partial` can't read a file whose size undo has kept by ending it with a hole, and takes the volume for damaged.

## How it works
- Every byte range and directory entry carries the stamp of the change that last touched it (src/content.stet, src/tree.stet). If the stamp is still the session's, nobody has touched it since, so undo needs nobody else's history.
- Writes go to new blocks (src/image.stet). The history keeps the displaced ones in use, in records that each link to their session's previous one (src/history.stet).
- Undo follows that chain and puts back extents and entries, without copying any file's data (src/undo.stet). It skips the new files that others have moved or edited (src/undo_adopted.stet). A change that's blocked is tried again as soon as its name or folder is available (src/waiting.stet).
- A copy of an original is an extent map that's pieced together from the same chain (src/rescue.stet, src/original.stet). It shares blocks with the history and the file, so no data is copied.

Undoing 2,700 changes to 900 forms took 5 ms, and 300,000 changes to 100,000 forms took 0.4 s. Undoing 100,000 rewrites of one file took 0.1 s and 84 MB. An undo that saved 100,000 originals took 0.7 s. A limit that the history doesn't fit in reads all of its records, which took 19 s for 16 million changes. Every command loads the whole catalog of files, which costs about 0.1 s at that larger size.

## What's proved, and what's tested
The proofs are about a volume in memory, in calls that succeed. The main claims are on `Volume.apply`, `Volume.write`, `Volume.undo`, `Volume.save_copies` and `Volume.set_limit` (src/volume.stet) and `plan` (src/rescue.stet), which the commands call. Their terms are defined in src/stamps.stet, src/undo_bytes.stet, src/undo_rules.stet, src/undo_names_rules.stet and src/original.stet.

A *stamp* is the label on a byte or a name that says which session's change last touched it. What's said of undo covers only the changes that haven't expired.

### Proved
Other sessions' work (rules 1, 2 and 4 in NOTES.md)
- A write, truncation, creation or move gives a new stamp of the named session to every byte and name that it touches, even if a byte's value stays the same. Apart from what an action removes, it changes no others.
- The action's records hold the bytes, entries and files that it displaced, with their stamps. A write's record has the size that the file had.
- Undo leaves alone each byte whose stamp is another session's: it stays in its file, at its offset, and refers to the same stored data. If the session wrote a byte both before and after another session did, undo goes back only as far as the other session's value.
- Undo leaves alone each directory entry whose stamp is another session's, and no name is ever given to two files.
- If the session created a file and another has moved it, undo leaves all of its bytes alone and lists every write to it, provided that the creation hasn't expired.
- So it does if another's write or truncation has left a stamp in such a new file. But if nobody else has moved it, and the session has written over or cut off another's bytes in it, that write and its later ones are reversed as in an older file. The earlier ones are still listed, and aren't reversed.

Reversed or listed (rule 3)
- Each byte of each write is among the conflicts, or is back to what it was before that write or an earlier one of the session's. So is each creation, move and removal. A file that nothing would be left in may be gone instead.
- Each byte that nobody has touched since is restored, unless it was appended and other bytes follow it, its file is still removed, or its write is one of those that stay in a new file.
- Each name that nobody has touched since is restored, unless something is still in the way when undo ends: the old name is in use, or its folder is gone or is inside the thing to be moved.
- A file or folder that the session created may stay if it holds anything, and such a file may keep its present name. If the session also removed it and undo doesn't bring it back, its creation may be listed.
- A restored file or folder is in its old folder, under its old name, if that folder was there when undo began and isn't one that the session created. Otherwise where it goes is only tested, even if undo brings the folder back.
- A second undo takes up exactly what the first one listed, and the session's newer changes.

Expiry, reading and space (rules 6 to 8, and part of rules 5 and 9)
- Every change adds one to its own session's count, and nothing to another's. The verdict is "incomplete" exactly if undo didn't find every change from the first to that count, and "undone" exactly if it did and there are no conflicts.
- Undo reads one record from the log for each change that it returns, and all of them are that session's.
- After each change, the log's records and the held blocks fit in the limit, and so do all the blocks that the history keeps from reuse. Keeping a change holds exactly the blocks of its displaced bytes, and expiring the oldest record lets go of exactly that record's.
- A new change that isn't kept leaves the log, the held blocks and every other session as they were.
- Once a volume is open, damage never makes a new change fail, though it can stop an undo. If a change drops damaged history, every earlier change of every session is counted as expired.

Originals (rule 11, and part of rule 12)
- If a copy is exact, none of the session's changes had expired. It has the length and the stored bytes that a file had just before the session's oldest write to it or removal of it. That isn't proved for a write that an older undofs recorded.
- Each byte of a copy is what it was before the session first touched it, or else the file's byte now, or else lost. This assumes that the right changes and the right present file were looked up, which is only tested, apart from the first change of an exact copy.
- Saving the copies makes a file with each one's length and bytes, and changes the name and bytes of nothing that was there.

Setting the limit (rules 7, 9 and 10)
- Without `--expire`, the history that the limit command saves has every record and block that it had, and nothing more has expired.
- Afterward the history has the new limit, and fits in it. Every file and name is as it was.
- The list of each undo's unresolved conflicts is kept. But `--expire` can expire their changes, and then undo can't retry them.
- No session is added, no session's count changes, and nothing that had expired comes back.
- If the history already took no more than the new limit, nothing but the limit changes.

Saving (part of rules 5 and 13)
- Opening a volume to change it marks every block that a file or the history uses, and the allocator never returns a marked block. It's only tested that data is written to just the blocks that it returns.
- The image is locked before it's read. A commit syncs it before it writes a header, and again after each header. It's only tested that all the data is written before the first of those syncs.
- The undo command never commits with `--dry-run`, or without `--partial` if any of the session's changes have expired. Otherwise it commits once, or else fails. That commit has the undo and all the copies that were planned, and no other change but new folders and copies of the session that `-s` names.
- The limit command commits once, after it has set the limit, or else fails. It makes no change and no undo.

### Only tested
- That the catalog, the records and the files' bytes read back from the image as they were written. So no proof joins one command to the next.
- Reading the command line and scripts, including a SIZE.
- That a write puts the right bytes in the file, and that a new or moved file gets the path that was asked for. The proofs cover their stamps and what they displaced.
- Finding a path's file, listing all that's in a folder, and telling whether one folder is inside another. The claims use the program's own code for these.
- That the printed report, the note about `--partial` and the exit code show what undo found, including which copies are exact, that the conflicts' reasons are true, and that nothing is listed that was reversed.
- That undo doesn't put anything in a change's way by reversing an older one first, and that it doesn't slow down when many changes wait for each other, or overlap in one file.
- That appended bytes do stay if others follow them, and that a file keeps the size that another session's truncation gave it if undo leaves a hole at its end.
- Which files get a copy, its path and order, the count of lost bytes, and that nothing new is made outside the folder.
- That a folder that can't be made is refused, and that a copy stays readable once its history has expired.
- That fair changes are accepted, and that the oldest changes expire first.
- That a change is kept exactly if it would fit in the history alone, and that the warnings are printed when they're due.
- That a limit is only refused if the history takes more, and what the message says.
- Which changes expire for a lower limit, that they're counted as expired, and that the rest keep their records and blocks.
- That the files read back the same after damaged history has been dropped and its blocks reused.
- That a command happens completely or not at all, under kills, power cuts, failing disks and other commands.

Most of these are compared with a model that keeps every version of every byte and name (src/model.tests, src/copies_model.tests). It runs in memory, and against the real commands and their printed reports on a saved volume (src/audit.tests), with and without expiry, and as the limit changes. Another test overwrites every free block of an image, and counts those that only the history keeps.

### Checked at run time
- The checksum of every block that's read, and that each record in a chain has the stamp that was expected.
- That a file that undo is to bring back isn't in the tree already, that the creation of a file that another session has moved or edited is listed, and that the ranges left by an earlier undo are in order. Otherwise it panics before anything is saved.

An image that's been forged with valid checksums may make the program panic.
