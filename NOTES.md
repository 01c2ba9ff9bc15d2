# Notes

## Open questions
- **Should a file that both sessions wrote be merged, or left whole?** The spec works in byte ranges, so undo restores every byte that nobody else wrote, and lists the rest. The result can be a mix that the file's application can't open. `undo --dry-run` names those files first.
- **Should an undo be undoable?** Today it isn't. It records no history, so it can't push out the history that it or a later undo needs.
- **Should a partly expired session be undone at all?** Today the changes that are still in the history are reversed, and the session is reported as incomplete.

## Rules that must always hold
1. Undo never alters a byte that another session wrote later, even if they wrote the same value.
2. Undo never takes over a name that is now in use, and never moves or removes what another session named later.
3. Every change is either reversed or listed as a conflict, and what nobody has touched since is restored.
4. A session whose history has partly expired is reported as incomplete.
5. Undo reads only its own session's history.
6. The history stays within its limit.
7. A command happens completely or not at all, even if the power fails or another runs beside it.
