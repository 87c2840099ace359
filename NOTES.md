# Notes

## Rules that must always hold
1. My run's first and last checkpoints, those that we pinned and those that a run branches from are
   never discarded. A budget too small for them is refused, and no other is.
2. A run never keeps more than its budget, even through simultaneous uploads or a crash.
3. However a thinning spreads its spare room, no other choice of files within the budget has a
   shorter longest recomputation, and it discards no file that would still fit. An upload that thins
   its run keeps its own file, and makes the best choice that does so.
4. A file is deleted in only three ways:
   - A lead of my group accepted a proposal that listed it, and the run's checkpoints hadn't changed
     since it was proposed.
   - An upload that was stored needed the room, and a lead had turned on auto-thin for the run. Such
     an upload never leaves the longest recomputation above the lead's limit.
   - A lead of my group named it in a request to discard it, and not with a key. No other file goes,
     and a request that's refused, for any reason, changes nothing.
5. When I ask for a step, I get the nearest checkpoint at or before it that's still stored, and the
   cost of catching up from there.
6. A checkpoint whose upload was acknowledged comes back byte for byte until it's discarded, even
   after a crash.
7. Nobody outside my group sees or changes our runs. Five seconds after I remove someone, they have
   no hold on my group's uploads, its quota or the disk.
8. Once a lead's discard is acknowledged, nobody is sent to that file again, and that step never
   holds those bytes again, even after a crash.

## Other rules
These are the rules that neither SPEC.md nor README.md gives.

### Budgets and auto-thin
- A run has no budget until a lead accepts one. Raising a budget takes a proposal too.
- A budget counts only the run's own files. A branch's origin counts against its parent.
- A run has one open proposal at most. A newer one replaces it, and an upload, a discard, a change of
  pin or a new branch point closes it.
- A branch doesn't inherit auto-thin, and the setting outlasts the lead who chose it. Changing it
  discards nothing, and leaves a proposal open.

### Uploads and downloads
- Uploads may arrive in any order, but a later step can't report less computing time. A branch's
  steps and computing time both go on from its origin's.
- A stored step can't be replaced, and an empty file is refused. To redo steps, or to get past one
  that reported the wrong time, branch from an earlier checkpoint.
- An upload is judged by the run and its setting as they are when it finishes. One that declares its
  size is also judged before its body is read. But if a lead has discarded a file of that size from
  its step, the check for room waits for the body, since `discarded_file` comes first.
- An open upload gets 404 about a second after its sender leaves the group, unless they've been
  added back by then, and its connection is closed.
- A download stops about a second after its reader leaves the group, and within 30 s of a logout
  or of their key being revoked.

### Pins, branches and steps
- Any member may take off any pin. Runs and groups can't be deleted.
- A discarded step can't be pinned or branched from until it's uploaded again.
- Asking for a step before the first checkpoint gets 404.
- The cost of a step that was never uploaded is read off a line through the uploaded steps on either
  side, or else the last two, and rounded up. It's null if the run has only one to go by, counting
  its origin, or if it would be over 10^15 seconds.
- The `checkpoint` in the answer for a step only says where to resume, so it has no `discarded_for`.

### Accounts and groups
- An admin sees nothing of a group that they aren't in, except that its name is taken.
- Joining a group needs no consent. Once someone is removed from one, their retries of earlier
  writes, in any group, get 409 `already_done`.
- Nobody can sign up with a name that has an @ after its first character.

### Limits
- Names of groups and runs have 1 to 100 lower-case letters, digits, hyphens or underscores. Steps,
  seconds and budgets are whole numbers from 0 to 10^15.
- A file may have 1 TiB, a run 100,000 checkpoints including discarded ones, even if it thins
  itself, and a group 100,000 runs, 10 million files and by default 10^15 bytes.
- Memory and disk are the operator's to provide. While either is full, uploads and thinnings may get
  507 or 503, in every group.
