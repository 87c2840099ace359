# Notes

## Open questions
- **Which steps count towards the longest recomputation?** SPEC.md says "any discarded step", so
  thinning counts the steps whose checkpoints were discarded, now or by an earlier thinning. A step
  that never had a checkpoint can be requested, and may cost more, but it doesn't steer the choice.
- **What happens to an upload that would take a run over its budget?** It's refused, and nothing is
  deleted to make room, since SPEC.md has the service only propose. To make room in a live run, a
  lead raises its budget, or thins it to a lower one and then raises that.
- **Does a branch's computing time start from zero?** No. Its steps and its time both go on from
  the checkpoint that it branched from, and an upload that reports less is refused.

## Rules that must always hold
1. My run's first and last checkpoints, those that we pinned and those that a run branches from are
   never discarded. A budget too small for them is refused, and no other is.
2. A run never keeps more than its budget.
3. No other choice of files within the budget has a shorter longest recomputation.
4. No file is deleted unless a lead of my group accepted a proposal that listed it, and the run's
   checkpoints haven't changed since it was proposed. No file that would still fit is discarded.
5. When I ask for a step, I get the nearest checkpoint at or before it that's still stored, and the
   cost of catching up from there.
6. A checkpoint whose upload was acknowledged comes back byte for byte, even after a crash.
7. Nobody outside my group sees or changes our runs.

## Other rules
- A run has no budget until a lead accepts one. Raising a budget takes a proposal too.
- A run has one open proposal at most. A newer one replaces it, and an upload, a change of pin or a
  new branch point closes it.
- A budget counts only the run's own files. A branch's origin counts against its parent.
- Where several choices tie, the one with the fewest bytes is topped up with files that still fit,
  spread over the run.
- Uploads may arrive in any order, but a later step can't report less computing time. A stored step
  can't be replaced, and an empty file is refused. To redo steps, or to get past one that reported
  the wrong time, branch from an earlier checkpoint.
- A discarded step can be uploaded again, with the computing time that it first had. Until then it
  can't be pinned or branched from.
- Any member may pin or unpin any checkpoint. Runs and groups can't be deleted, so a branch point
  stays for good.
- Asking a branch for a step before its origin is answered from its parent. A step before the first
  checkpoint gets 404.
- The cost of a step that was never uploaded is read off a line through the uploaded steps on either
  side, or else the last two, and rounded up. It's null if the run has only one to go by, counting
  its origin, or if it would be over 10^15 seconds.
- A group always has a lead. An admin sees nothing of a group that they aren't in, except that its
  name is taken.
- A key acts as the member who made it, so it loses a group when they do.
- Names of groups and runs have 1 to 100 lower-case letters, digits, hyphens or underscores. Steps,
  seconds and budgets are whole numbers from 0 to 10^15.
- A file may have 1 TiB, a run 100,000 checkpoints including discarded ones, and a group 100,000
  runs, 10 million files and by default 10^15 bytes.
