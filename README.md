# undofs

undofs reverses one program's writes, moves and deletions, and keeps the work that everyone else has done since. It works on a simulated volume, which is one image file. Every change is made under the name of a *session*, and what the change displaced is kept in a history of bounded size. Undoing a session restores what nobody has touched since, and lists the rest as conflicts.

## An example
Build the program, and go to an empty folder:

```sh
stet build -o tmp/undofs
PATH="$PWD/tmp:$PATH"
cd "$(mktemp -d)"
```

A mail merge wrecks two forms, the secretary keeps working, and then the merge is undone:

```sh
undofs school.img format --history 16M
undofs school.img run -s setup <<'END'
mkdir forms
write forms/trip  'Trip on 5 May\n'
write forms/lunch 'Lunch order\n'
END
undofs school.img run -s merge <<'END'
write forms/trip 'Dear NAME, Dear NAME\n'
mv forms/trip sent
rm forms/lunch
END
printf 9 | undofs school.img write sent --at 8 -s secretary
echo 'New menu' | undofs school.img write forms/lunch -s secretary
undofs school.img undo merge --verbose
undofs school.img cat forms/trip
```
```text
conflict #3 remove forms/lunch: the name is in use
reversed #2 move forms/trip
conflict #1 write forms/trip, bytes 8-8: changed later by secretary
merge: undone with conflicts: 1 reversed, 2 in conflict, 0 expired
Trip on 9 May
```

The trip form is back, apart from the byte that the secretary wrote. The lunch form can come back once its name is free, so move her menu aside and undo again. This time, `--originals` also saves a copy of each older file that undo can't fully restore:

```sh
undofs school.img mv forms/lunch forms/menu -s secretary
undofs school.img undo merge --originals old -s rescue
undofs school.img cat forms/lunch
undofs school.img cat old/forms/trip
```
```text
conflict #1 write forms/trip, bytes 8-8: changed later by secretary
merge: undone with conflicts: 2 reversed, 1 in conflict, 0 expired
saved old/forms/trip: exact
Lunch order
Trip on 5 May
```

A copy that's `exact` is the file as it was before the session changed it. One that's `pieced together` may have other sessions' edits in it, and any bytes that it reports as lost read as zeros.

If the session created a file, and someone else has since moved or edited it, they have *adopted* it. The session's writes to it then stay, and are listed. Rule 4 in [NOTES.md](NOTES.md) gives the exceptions, and that page has the finer rules too.

## What's proved, in short
It's proved that undo leaves alone every byte and name that another session touched last, that each change still in the history is either reversed or listed, and that a session which has lost history is called incomplete. It's also proved that the history stays within its limit.

Those proofs are about a volume in memory. It's only tested that a volume reads back from its image as it was saved, that a command survives a crash, and that the printed report shows what undo found. [The last section](#whats-proved-in-detail) has the details.

## Commands
Each command begins with `undofs IMAGE`. Those that make changes (`write`, `truncate`, `mkdir`, `mv`, `rm` and `run`) take `-s SESSION`.

| Command | What it does |
|-|-|
| `format [--history SIZE]` | It creates a volume, with 64M of history by default. |
| `write PATH [--at OFFSET \| --append]` | It writes standard input to a file. |
| `truncate PATH SIZE`, `mkdir PATH`, `mv FROM TO`, `rm PATH` | These do the usual, and `rm` removes a folder's contents too. |
| `run` | It makes all the changes in a script on standard input, or none. |
| `ls`, `cat PATH`, `sessions` | These show the files, one file, and the sessions. |
| `undo SESSION [--dry-run] [--verbose]` | It reverses a session. **This can't be undone,** so try `--dry-run` first. |
| `undo SESSION --originals FOLDER -s NAME` | It also saves the originals in a new folder, as the work of another session. |
| `undo SESSION --partial` | It goes ahead even if some of the session's changes have expired. |
| `limit SIZE` | It changes the history's limit, unless the history takes more than SIZE. |
| `limit SIZE --expire` | It changes the limit even then, and **what doesn't fit expires for good.** |

A script's lines are `write PATH TEXT`, `append PATH TEXT`, `patch PATH OFFSET TEXT`, and `truncate`, `mkdir`, `mv` and `rm` as above. They're quoted as in a shell, so put a TEXT in single quotes, where `\n` is a line break and `\\` is a backslash.

The exit code is 0 for success, 1 for a failure and 2 for a wrong command line. Undo exits with 3 if there are conflicts, and with 4 if any of the session's changes have expired.

When the history is full, the oldest changes expire. If any of a session's changes have expired, `undo` is a dry run unless it's given `--partial`, which **can lose the only copy of a file.** It takes away what the session wrote, even if what the session had destroyed before that can't come back. That isn't a conflict, so `--originals` saves no copy. Look at `undo --verbose` first, and copy out what you need.

## Limits
Undo can surprise you in these ways:
- A file that two sessions wrote can end up as a mix of both, which its application may not open.
- Two sessions can block each other's undo, as when one truncates a file, the other appends to it, and the first is undone first. NOTES.md gives the way out.
- Moving a folder doesn't protect the new files in it, and a change that touches no byte isn't recorded.
- An adopted file is only safe while its creation is in the history.
- Undo can put back a damaged block, since it doesn't read the data. The damage shows when the file is read.
- The report can be huge, since it lists each later edit once for every write that it overlaps.
- A session name that's used again gives the copy from before its first run, when you ask for `--originals`.
- A change that's too large for the history expires along with its session's earlier ones, so make a very large removal under a name of its own.

Undoing 300,000 changes to 100,000 forms takes about 0.4 s, but three things are slow, and can take minutes:
- Patching one file out of order is slow. A script of 500,000 such patches took 195 s.
- Undoing a write over the start of a file that was built by many appends is slow. After a million appends, it took 244 s.
- Any command is slow once folders nest tens of thousands deep. At a depth of 50,000, `sessions` took 16 s.

The volume has these limits too:
- A command can exit with 1 after it has taken effect, if a late sync fails. Look before you run it again.
- A large `cat` holds off writers until its output has been read, so a pipeline that changes the volume while it's still reading waits forever.
- The image file never shrinks, and `limit --expire` can grow it by the size of the history's records.
- This version opens every older image, but an older undofs may take a newer image for damaged.

## How it works
- Every byte and name carries the *stamp* of the change that last touched it (src/content.stet, src/tree.stet). If the stamp is still the session's, nobody has touched it since.
- Writes go to new blocks (src/image.stet). The history keeps the displaced ones, in records that each link to their session's previous one (src/history.stet).
- Undo follows that chain (src/undo.stet). It decides which writes stay (src/undo_writes.stet), and then puts back bytes (src/undo_bytes.stet) and names (src/undo_names.stet), without copying any file's data.
- A copy of an original is pieced together from the same chain (src/rescue.stet, src/original.stet).

Run `stet prove` to check the claims, and `stet test --scripts` to run the tests in src/ and the full-size scripts in test/.

## What's proved, in detail
The main claims are in src/volume.stet, src/rescue.stet and src/main.stet. They cover the calls that succeed, and the changes that haven't expired. The rule numbers are those of NOTES.md.

### Proved
**Undo keeps other sessions' work (rules 1, 2 and 4).**
- An action stamps every byte and name that it touches, records what it displaced, and changes no other byte or name, apart from what it removes.
- Undo leaves alone each byte and name that has another session's stamp, and no name is ever given to two files.
- Undo leaves an adopted file's bytes alone, and lists the writes to it, apart from the exception in rule 4.

**Each change is reversed or listed (rule 3).**
- Each byte of each write, and each creation, move and removal, is listed, or is back to what it was before that change or an earlier one of the session's. A file that nothing would be left in may be gone instead.
- A byte that nobody has touched since is restored, unless it was appended and other bytes follow it, its file is still removed, or its write stays in an adopted file.
- A name that nobody has touched since is restored, unless something is still in its way. A new file or folder that holds anything may stay, and such a file may keep its name. If the session removed it too, its creation may be listed.
- What's restored goes into its old folder, if that was there when undo began and the session didn't create it.
- A file whose bytes undo changes ends with its data, or else with zeros that stop at a *cut*: the next byte has the stamp of a change that cut it off, and the last zero doesn't. Those zeros never make it longer than it has been.
- A second undo takes up exactly what the first one listed, and the session's newer changes.

**The history is bounded, and a loss is reported (rules 5 to 10).**
- The verdict is "incomplete" exactly if undo didn't find all of the session's changes, and "undone" exactly if it did and there are no conflicts. Without `--partial`, an incomplete undo saves nothing.
- Undo reads no records but the session's own.
- The history fits in its limit after each change and each new limit. A change that isn't kept costs no other session anything.
- Once a volume is open, damage never makes a new change fail. If damaged history is dropped, every earlier change is counted as expired.
- Setting the limit alters no file or name, and brings back nothing that had expired. Without `--expire`, it expires nothing.

**An exact copy is exact (rule 11, and part of rule 12).**
- It has the length and the stored bytes that a file had just before the session first wrote to it or removed it. That isn't proved for a write that an older undofs recorded.
- Each byte of any copy is what it was before the session first touched it, or else the file's byte now, or else lost. This assumes that the right changes and file were looked up.
- Saving the copies gives each one its length and bytes, and changes no file or name that was there.

**Saving is done in the right order (part of rule 13).**
- The allocator never returns a block that a file or the history used when the volume was opened for a change.
- The image is locked before it's read, and a commit syncs it before and after writing each header.
- An undo is committed once, along with all of its copies, and never with `--dry-run`. A new limit is committed once too.

### Only tested
Most of the tests compare the program with a slow model that keeps every version of every byte and name (src/model.tests, src/copies_model.tests), both in memory and through the real commands (src/audit.tests). These things are only tested:
- The image reads back as it was written, so no proof joins one command to the next. Data goes only to the allocator's blocks, and is all written before the first sync.
- A command happens completely or not at all, under kills, power cuts, failing disks and other commands.
- Command lines and scripts are read correctly, fair changes are accepted, and the right bytes go to the right path. The claims rely on the program's own code to look up paths and folders.
- The report, the warnings and the exit code show what happened. A conflict's reason is true, and nothing that was reversed is listed.
- A file goes to the right place if its old folder was gone or was the session's own, and undo doesn't put anything in its own way.
- Appended bytes stay if others follow them, and otherwise come off. A file keeps its zeros up to the right cut when it should.
- The right files get a copy, from the right changes and file, and at the right paths, and their lost bytes are counted. A copy outlives its history, and a folder that can't be made is refused.
- The oldest changes expire first, a change is kept exactly if it would fit alone, and a limit is only refused if the history takes more. The right changes expire for a lower limit, and are counted.
- The files read back the same after damaged history has been dropped.
- Undo stays fast when many changes wait for each other, or overlap in one file.

### Checked at run time
Every block's checksum is checked as it's read, and so is the stamp of each record in a chain. Undo also checks that a file to be brought back isn't there already, that an adopted file's creation is listed, and that what an earlier undo left is in order. If one of those three fails, it panics before anything is saved. An image that's been forged with valid checksums may make the program panic too.
