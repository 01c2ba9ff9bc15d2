# Notes

## Rules that must always hold
1. Undo never alters a byte that another session wrote later, even if they wrote the same value.
2. Undo never takes over a name that is now in use, and never moves or removes what another session named later.
3. Every change is either reversed or listed as a conflict, and what nobody has touched since is restored, apart from the writes that rule 4 keeps.
4. A file that the session created is *adopted* once someone else has moved it, written to it or truncated it. Undo leaves an adopted file's bytes alone for as long as its creation is in the history, unless the session has written over another's work in it and nobody else has moved it.
5. A session that has lost any of its history is reported as incomplete, and without `--partial` its undo changes nothing.
6. Undo reads only its own session's history.
7. The history stays within its limit.
8. A change that's too large to keep costs no other session any history.
9. Neither dropping history nor setting the limit ever alters a file or a name.
10. Without `--expire`, setting the limit never expires a change.
11. A copy that's called exact is, byte for byte and in length, the file as it was just before the session first wrote to it or removed it.
12. Outside the folder of originals, every file and name ends up as the same undo would have left it without `--originals`.
13. A command happens completely or not at all, and the volume still opens, even if the power fails or another command runs beside it. An undo and its copies are one command.

## Other rules
Bytes
- If the session wrote a byte both before and after another session did, undo goes back only as far as the other session's value.
- Replacing or truncating a file makes a *cut* at its new end. That counts as touching everything from there up to the largest size that the file has had, so undo never attaches an old tail to a file that someone has since rewritten.
- The bytes that a write skips over are a *hole*. They read as zeros, and don't count as written.
- If the session wrote in a hole, and another then truncated the file within or at the end of those bytes, undo leaves zeros up to that cut. They stop counting once the truncation is undone.
- Bytes that the session appended come off, even if someone has truncated the file within them. They only stay, as a conflict, if another session's bytes follow them.
- If one session truncates a file and another then appends, undoing the first puts the old tail after the appended bytes, and both stay in conflict. To get out of it, have a third session truncate the file at the end of the append, and undo the second session, the first and the third. Undoing the later session first restores everything.
- A write to a file that has been removed is a conflict until the file is back.

Adopted files
- All of the session's writes to an adopted file stay, even those that came after the adoption. Each is a conflict with the same reason as the creation, until the other's move or edit is undone.
- In the exception to rule 4, the session's first write over bytes that another had touched is reversed as in an older file, and so are its later ones, even those after an undo. Appending where another had cut bytes off is such a write, and removing the file isn't.
- A write that stays counts as another session's, if its bytes follow some that the session appended later.
- A file that the session created keeps its present name if another session has written to it. The session's moves of it are listed, even those that came after that write. If the session also removed it, it comes back under the name that it was created with.

Names
- History follows a file, not its path. A moved file goes back with any later edits, into its old folder even if that has been renamed.
- If the session removed the old folder and it can't come back, the folder that has its name stands in for it. None does if the session moved it before removing it.
- If the old folder is gone for another reason, the one that has its path stands in. Undo doesn't make one.
- Files that went into a stand-in stay there, even if a later undo brings their old folder back.
- A folder never stands in while it has a move of its own that's waiting to be reversed.
- A folder that the session created stays if it isn't empty. One that it created and removed is listed for as long as something is waiting to go back into it.
- A name that a file only passed through needn't be free, unless files swapped names through it. Then the swapped files are listed, until whatever has that name is moved aside and undo is run again.
- If two of the session's changes need the same name back, as when it removed two files that had it, the later one gets it.

History
- A session is just a name, and nothing checks who uses it. Using a name again continues that session.
- A change is too large if it wouldn't fit in the history even alone. It still happens, and the earlier changes that expire with it keep their space until they're the oldest.
- If any of a command's own changes have expired by the time that it ends, it warns once on standard error that they "can't be undone". That doesn't change its exit code.
- Each file that `rm` takes out of a folder is a change of its own. So a large folder of small files pushes out the oldest changes, whoever made them.
- If a change or a new limit needs room and the records that are due to expire are damaged, all earlier history expires, even that of the same command. The change is kept or the limit is set, and the command warns once that the "history is damaged". An error from the disk itself may pass, so that fails the command and drops nothing.
- An undo that meets a damaged record fails, and changes nothing.
- The limit counts the records, and the whole of each 4,096-byte block that holds a displaced byte. It leaves out the list of sessions and of their unresolved conflicts, which never expire.
- An undo records no history, so it pushes out none. Only its copies do.
- An incomplete undo without `--partial` is a dry run even if none of the session's changes are left, and it saves no copies. Only an undo that was given neither `--partial` nor `--dry-run` mentions the option.
- A session that has been undone keeps its history until that expires, and is then reported as incomplete like any other.

Setting the limit
- `limit` takes a SIZE as `format --history` does, and prints nothing if it succeeds. If the history fits in SIZE, nothing but the limit changes.
- Otherwise it's refused with the number of bytes that the history takes, even if all that takes the space has expired already. With `--expire`, each change that's too large for SIZE expires, along with its session's earlier ones, and every expired record gives up its space. Then the oldest changes expire until the rest fit.
- If `--expire` meets a damaged record that isn't due to expire, the changes that are too large just wait their turn as the oldest.

Originals
- A file gets a copy if a write to it or its removal is listed as a conflict, unless the session created it and that creation hasn't expired. A conflict over a move alone, or over a folder, gives no copy.
- `-s` can't name the session that's undone. If the folder couldn't be made once the undo is done, the command fails and nothing is undone.
- A copy goes under the folder at the path that the file had at the session's oldest change to it of any kind, with `~` added until the name is free. The folders are made first, and then the copies, oldest first change first.
- A copy has the length that the file had before the session's first change, which is its oldest write to it or removal of it in the history. The bytes that the session never touched come from the file as the undo has left it, and are lost if it's still removed.
- If another session had cut a byte off by the time that the session first touched it, it's lost, whatever is there now.
- A hole that was in the session's history, or is in the file now, reads as zeros and isn't lost. One that another session has cut off or removed can't be told from data, and counts as lost. A hole counts among the bytes that the first change has to cover for a copy to be exact.
- A copy is called exact if the first change wrote over, cut off or removed every byte, and none of the session's changes had expired before the command.
- A write that was recorded before undofs had `--originals` only tells the file's length if it ran past the end, from inside the file or from offset 0. If a first change doesn't tell, the copy is never called exact. It ends at the last byte that can be found for it, short of any that the change found to be past the end.
- The copies are ordinary files, which undoing their session removes. Their records can push out the history that they came from, which doesn't harm them.
- A copy is a creation and one write, which covers its holes and lost bytes too. An empty one is just a creation. If there are no copies, the folder isn't made, and the session that `-s` names isn't added to the list.
- A copy shares its stored bytes with the history or the file that they came from, and doesn't read them. So if one of those blocks is damaged, that shows when the copy is read.
- A dry run is refused whenever the real one would be, but doesn't warn about the history that the copies would push out.

Commands
- A command waits for any that's changing the volume.
- Outside single quotes, a script's line loses one level of backslashes first, as in a shell. So `"C:\\new"` has a line break in it.
- `write` and `run` hold their whole input in memory, but `cat` doesn't hold the whole file. A file can be up to 2^56 bytes long.
- An undo is saved before its report is printed. If the printing fails, the undo has still happened, and running it again lists the conflicts.
- Control characters and bytes that aren't UTF-8 are kept in names, but printed as U+FFFD.
- An undofs from before `--originals` takes this version's records for damage, including those that `limit` has written again. One from before `--partial` takes the volume for damaged once undo has kept a hole at a file's end.
- `format` never overwrites a file, and `mv` takes the full new path, not a folder to move into.
