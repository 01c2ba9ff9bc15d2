# Notes

## Open questions
- Should a file also keep the size of another session's truncation if the bytes before the cut were appended by the session that's undone? Setup writes `ab`, the job appends six bytes, and the secretary truncates to 6. The same commands without the job give `ab` and four zeros, but rule 3 takes appended bytes off again. For now undo leaves `ab`, as it always has. The size is only kept over a gap that was inside the file.

## Rules that must always hold
1. Undo never alters a byte that another session wrote later, even if they wrote the same value.
2. Undo never takes over a name that is now in use, and never moves or removes what another session named later.
3. Every change is either reversed or listed as a conflict, and what nobody has touched since is restored, unless the session created the file and someone else has moved or edited it.
4. A session whose history has partly expired is reported as incomplete.
5. Undo reads only its own session's history.
6. The history stays within its limit.
7. A command happens completely or not at all, even if the power fails or another runs beside it.
8. Undo never empties or shortens a file that the session created and someone else moved, for as long as its creation is in the history.
9. A change that's too large to keep costs no other session any history.
10. Dropping history never alters a file, and every session that lost any is reported as incomplete.
11. A copy that's called exact is, byte for byte and in length, the file as it was just before the session first wrote to it or removed it.
12. Outside the folder of originals, every file and name ends up as the same undo would have left it without `--originals`.
13. An undo and its copies happen together, or not at all.
14. Setting the limit never alters a file or a name.
15. If setting the limit fails or is interrupted, the volume has either the old limit or the new one, and still opens.
16. Without `--partial`, an undo that reports INCOMPLETE changes nothing.
17. Without `--expire`, setting the limit never expires a change.
18. Undo leaves alone the bytes of a file that the session created and someone else has edited, unless the session has written over another's work in it, or its creation has expired.

## Other rules
Bytes
- In an older file that two sessions wrote, undo restores every byte that nobody else wrote, and lists the rest. The result can be a mix.
- Replacing or truncating a file counts as touching everything after its new end, up to the largest size that it has had. So undo never attaches an old tail to a file that someone has since rewritten.
- The bytes that a write skips over read as zeros, and don't count as written.
- If the session wrote in a gap, and another then truncated the file within or at the end of those bytes, undo leaves zeros up to that size. They stop counting once the truncation is undone.
- Bytes that the session appended stay, as a conflict, if another session's bytes follow them. Those after the other session's last byte are removed.
- If one session truncates a file and another then appends, undoing the first puts the old tail after the appended bytes, and both stay in conflict. To get out of it, have a third session truncate the file at the end of the append, and undo the second session, the first and the third. Undoing the later session first restores everything.
- If the session created a file and another has moved it, all of the session's writes to it stay, even those after the move. Each is a conflict with the same reason as the creation, until the move is undone. Moving a folder above it doesn't count.
- The same goes if another has written to it or truncated it, until that's undone. But if nobody else has moved it, the session's first write over bytes that another had touched is reversed as in an older file, and so are its later ones, even those after an undo. Appending where another had cut bytes off is such a write, and removing the file isn't.
- A write that stays for one of those reasons counts as another session's, if its bytes follow some that the session appended later.
- A write or a truncation that touches no byte isn't recorded, so it isn't an edit.
- A write to a file that has been removed is a conflict until the file is back.

Names
- History follows a file, not its path. A moved file goes back with any later edits, into its old folder even if that has been renamed.
- If the session removed the old folder and it can't come back, the folder that has its name stands in for it. None does if the session moved it before removing it.
- If the old folder is gone for another reason, the one that has its path stands in. Undo doesn't make one.
- Files that went into a stand-in stay there, even if a later undo brings their old folder back.
- A folder never stands in while it has a move of its own that's waiting to be reversed.
- A file that the session created keeps its present name if another session has written to it. The session's moves of it are listed, even those that came after that write. If the session also removed it, it comes back under the name that it was created with. A folder that it created stays if it isn't empty. One that it created and removed is listed for as long as something is waiting to go back into it.
- A name that a file only passed through needn't be free, unless files swapped names through it. Then the swapped files are listed, until whatever has that name is moved aside and undo is run again.
- If two of the session's changes need the same name back, as when it removed two files that had it, the later one gets it.

History
- A session is just a name, and nothing checks who uses it. Using a name again continues that session.
- The oldest changes expire first, whoever made them.
- A change is too large if it wouldn't fit in the history even alone. It still happens, and counts as expired along with its session's earlier changes. Those keep their space until they're the oldest. The session's later changes are kept as usual.
- Each file that `rm` takes out of a folder is a change of its own. So a large folder of small files pushes out the oldest changes, whoever made them.
- If any of a command's own changes have expired by the time that it ends, it prints one warning that they "can't be undone", and exits with 0.
- If a change needs room and the records that are due to expire are damaged, all earlier history expires, even that of the same command's earlier changes. The change itself is kept. The command prints one warning that the "history is damaged", and exits with 0. An error from the disk itself may pass, so that fails the command and drops nothing.
- An undo that meets a damaged record fails, and changes nothing.
- The limit counts the records, and the whole of each 4,096-byte block that holds a displaced byte. It leaves out the list of sessions and of their unresolved conflicts, which never expire.
- An undo can't be undone. It records no history, so it pushes out none. Only its copies do.
- If a session has partly expired, `--partial` reverses the changes that are still in the history. Without it the undo is a dry run, even if none are left, and `--originals` saves no copies. Only an undo that was given neither `--partial` nor `--dry-run` mentions the option.
- A session that has been undone keeps its history until that expires, and is then reported as incomplete like any other.

Setting the limit
- If the history fits in the new limit, nothing expires, and every undo gives the result that it would have.
- Otherwise the limit is refused, even if all that takes the space has expired already. With `--expire`, each change that's too large for the new limit expires, along with its session's earlier changes, and every expired record gives up its space. Then the oldest changes expire until the rest fit. Nothing is printed.
- If the oldest records have to go and are damaged, the limit is still set, and all the history expires with the warning that the "history is damaged". If damage is anywhere else, changes that are too large just wait their turn as the oldest.
- What has expired stays expired, whatever the limit becomes.

Originals
- A file whose creation has expired is treated as any older file, and may get a copy.
- A conflict over a move alone, or over a folder, gives no copy.
- A copy's path is the one that the file had at the session's oldest change to it of any kind. The folders are made first, and then the copies, oldest first change first.
- "The file as it is now" is as the undo has left it. A file that's still removed gives no bytes.
- If another session had cut a byte off by the time that the session first touched it, it's lost, whatever is there now.
- A gap that was in the session's history, or is in the file now, reads as zeros and isn't lost. One that another session has cut off or removed can't be told from data, and counts as lost. A gap counts among the bytes that the first change has to cover for a copy to be exact.
- Whether a copy is exact goes by what had expired before the command.
- A copy is a creation and one write, which covers its gaps and lost bytes too. An empty one is just a creation. If there are no copies, the session that `-s` names isn't added to the list.
- A copy shares its stored bytes with the history or the file that they came from, and doesn't read them. So if one of those blocks is damaged, that shows when the copy is read.
- A dry run is refused whenever the real one would be, but doesn't warn about the history that the copies would push out.

Commands
- A command waits for any that's changing the volume. `cat` holds off writers until its output has been read, and doesn't hold the whole file in memory.
- `write` and `run` hold their whole input in memory. A file can be up to 2^56 bytes long.
- An undo is saved before its report is printed. If the printing fails, the undo has still happened, and running it again lists the conflicts.
- Control characters and bytes that aren't UTF-8 are kept in names, but printed as U+FFFD.
- `format` never overwrites a file, and `mv` takes the full new path, not a folder to move into.
