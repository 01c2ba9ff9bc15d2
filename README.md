# undofs

Reverses one program's writes, moves and deletions on a simulated volume, and keeps what everyone else has done since. The volume is one image file. Every change to it is labeled with a session's name, and what the change displaced is kept in a history of bounded size.

Build it with `stet build -o tmp/undofs`, and put that on your PATH.

## An example
A mail merge wrecks two forms, and the secretary keeps working:

```sh
undofs school.img format --history 16M
undofs school.img run -s setup <<'END'
mkdir forms
write forms/trip  'Trip on 5 May\n'
write forms/lunch 'Lunch order\n'
END
undofs school.img run -s merge <<'END'
write forms/trip 'Dear NAME, Dear NAME\n'
mv forms/trip sent
rm forms/lunch
END
printf 9 | undofs school.img write sent --at 8 -s secretary
echo 'New menu' | undofs school.img write forms/lunch -s secretary
undofs school.img undo merge --verbose
undofs school.img cat forms/trip
```
```text
conflict #3 remove forms/lunch: the name is in use
reversed #2 move forms/trip
conflict #1 write forms/trip, bytes 8-8: changed later by secretary
merge: undone with conflicts: 1 reversed, 2 in conflict, 0 expired
Trip on 9 May
```

All of a write is reversed apart from the bytes that are listed. Once a conflict is cleared, undo can be run again:

```sh
undofs school.img mv forms/lunch forms/menu -s secretary
undofs school.img undo merge
undofs school.img cat forms/lunch
```
```text
conflict #1 write forms/trip, bytes 8-8: changed later by secretary
merge: undone with conflicts: 2 reversed, 1 in conflict, 0 expired
Lunch order
```

## Commands
Each begins with `undofs IMAGE`, and `write`, `truncate`, `mkdir`, `mv`, `rm` and `run` take `-s SESSION`.

| Command | What it does |
|-|-|
| `format [--history SIZE]` | Creates a volume, with 64M of history by default |
| `write PATH [--at OFFSET \| --append]` | Writes standard input to a file |
| `truncate PATH SIZE`, `mkdir PATH`, `mv FROM TO`, `rm PATH` | The usual. `rm` removes a folder's contents too |
| `run` | Makes all the changes in a script on standard input, or none |
| `ls`, `cat PATH`, `sessions` | Show the files, one file, and the sessions |
| `undo SESSION [--dry-run] [--verbose]` | Reverses a session. **This can't be undone,** so try `--dry-run` first |

A script's lines are quoted as in a shell. They're `write PATH TEXT`, `append PATH TEXT`, `patch PATH OFFSET TEXT`, and `truncate`, `mkdir`, `mv` and `rm` as above. In a quoted TEXT, `\n` is a line break and `\\` a backslash.

The exit code is 0 for success, 1 for a failure and 2 for a wrong command line. Undo exits with 3 if there are conflicts, and with 4 if part of the session's history has expired.

## How it works
- Every byte range and directory entry carries the stamp of the change that last touched it (src/content.stet, src/tree.stet). If the stamp is still the session's, nobody has touched it since, so undo needs nobody else's history.
- Writes go to new blocks (src/image.stet). The history keeps the displaced ones in use, in records that each link to their session's previous one (src/history.stet).
- Undo follows that chain and puts back extents and entries, without copying any file's data (src/undo.stet).

Undoing 2,700 changes to 900 forms took 5 ms, and 300,000 changes to 100,000 forms took 0.4 s. Every command loads the whole catalog of files, which costs about 0.1 s at that larger size.

## What's proved, and what's tested
Proved:
- Undo leaves alone each byte whose stamp is another session's: it stays in its file, at its offset, and refers to the same stored data.
- Undo leaves alone each directory entry whose stamp is another session's, and no name is ever given to two files.
- An undo's verdict is "incomplete" exactly if it found fewer changes than the session is counted as having made.
- After each change, the history's count of its space is within the limit.
- A commit syncs the image before it writes a header, and a dry run never commits.

Only tested:
- That changes get the right stamps, that undo restores all that it can, and that every change is either reversed or listed. These are compared with a model that keeps every version of every byte and name.
- That changes and space are counted correctly, and that no block is reused while it's needed.
- That undo doesn't read the log's blocks that hold only other sessions' history.
- That a command happens completely or not at all, under kills, power cuts, failing disks and other commands.

Checked at run time: the checksum of every block that's read. An image that's been forged with valid checksums may make the program panic.
