# Notes

## Open questions
- **Should `discarded_file` come before `over_budget` and `over_recompute_limit`?** It does, since
  the ticket puts only `already_stored` and `time_differs` first. The price is that a good copy with
  a bad file's exact size is sent in full before it's told that there's no room.

## Rules that must always hold
1. My run's first and last checkpoints, those that we pinned and those that a run branches from are
   never discarded. A budget too small for them is refused, and no other is.
2. A run never keeps more than its budget, even through simultaneous uploads or a crash.
3. No other choice of files within the budget has a shorter longest recomputation. An upload that
   thins its run keeps its own file, and makes the best choice that does so.
4. A file is deleted in only three ways, and the first two never discard one that would still fit:
   - A lead of my group accepted a proposal that listed it, and the run's checkpoints hadn't changed
     since it was proposed.
   - An upload that was stored needed the room, and a lead had turned on auto-thin for the run. Such
     an upload never leaves the longest recomputation above the lead's limit.
   - A lead of my group named it in a request to discard it, and not with a key. No other file goes,
     and a request that's refused, for any reason, changes nothing.
5. When I ask for a step, I get the nearest checkpoint at or before it that's still stored, and the
   cost of catching up from there.
6. A checkpoint whose upload was acknowledged comes back byte for byte until it's discarded, even
   after a crash.
7. Nobody outside my group sees or changes our runs.
8. Once a lead's discard is acknowledged, nobody is sent to that file again, and that step never
   holds those bytes again, even after a crash.
9. Five seconds after I remove someone, they have no hold on my group's uploads, its quota or the
   disk.
10. Spreading spare room never lengthens the longest recomputation, goes over the budget, or discards
    a file that would still fit.

## Other rules
- A run has no budget until a lead accepts one. Raising a budget takes a proposal too.
- A run has one open proposal at most. A newer one replaces it, and an upload, a discard, a change of
  pin or a new branch point closes it.
- Only steps that were once uploaded count toward the longest recomputation, including those that
  were discarded earlier.
- Auto-thin needs a budget, and starts off, even in a branch. It stays on until a lead turns it off,
  whoever leaves the group. Changing it discards nothing, and leaves a proposal open.
- Its limit binds only uploads that need room. A lead may go over it, by accepting a proposal or by
  discarding a file.
- An upload is judged by the run and its setting as they are when it finishes. One that declares its
  size is also judged before its body is read. But if a lead has discarded a file of that size from
  its step, the check for room waits for the body, since `discarded_file` comes first. One that's cut
  off or refused discards nothing.
- The group's quota counts what's left after an upload's discards.
- The `checkpoint` in the answer for a step only says where to resume, so it has no `discarded_for`.
- A budget counts only the run's own files. A branch's origin counts against its parent.
- Where several choices tie, the one with the fewest bytes is topped up with files that still fit,
  spread over the run as README.md says.
- Uploads may arrive in any order, but a later step can't report less computing time. A stored step
  can't be replaced, and an empty file is refused. To redo steps, or to get past one that reported
  the wrong time, branch from an earlier checkpoint.
- A discarded step can be uploaded again, with the computing time that it first had. Until then it
  can't be pinned or branched from.
- A corrupt first, last or branching checkpoint stays, and can't be replaced.
- Any member may pin or unpin any checkpoint. Runs and groups can't be deleted, so a branch point
  stays for good.
- A branch's steps and computing time both go on from its origin's, and an upload that reports less
  is refused.
- Asking a branch for a step before its origin is answered from its parent. A step before the first
  checkpoint gets 404.
- The cost of a step that was never uploaded is read off a line through the uploaded steps on either
  side, or else the last two, and rounded up. It's null if the run has only one to go by, counting
  its origin, or if it would be over 10^15 seconds.
- A group always has a lead. An admin sees nothing of a group that they aren't in, except that its
  name is taken.
- Joining a group needs no consent. Once someone is removed from one, their retries of earlier
  writes, in any group, get 409 `already_done`.
- Accounts and groups aren't recovered: a password can't be changed or reset, and an admin can't
  give a group a new lead.
- A key acts as the member who made it, so it loses a group when they do.
- An open upload gets 404 about a second after its sender leaves the group, unless they've been
  added back by then, and its connection is closed.
- A download stops about a second after its reader leaves the group, and within 30 s of a logout
  or of their key being revoked. It also stops about a second after a lead discards its file by name,
  but goes on if the file is only thinned.
- Nobody can sign up with a name that has an @ after its first character.
- Names of groups and runs have 1 to 100 lower-case letters, digits, hyphens or underscores. Steps,
  seconds and budgets are whole numbers from 0 to 10^15.
- A file may have 1 TiB, a run 100,000 checkpoints including discarded ones, even if it thins
  itself, and a group 100,000 runs, 10 million files and by default 10^15 bytes.
- Memory and disk are the operator's to provide. While either is full, uploads and thinnings may get
  507 or 503, in every group.
