# Notes

## Open questions
- **Which steps count towards the longest recomputation?** SPEC.md says "any discarded step", so
  thinning counts the steps whose checkpoints were discarded, now or by an earlier thinning. A step
  that never had a checkpoint can be requested, and may cost more, but it doesn't steer the choice.
  With checkpoints at 0, 40, 90 and 100 seconds and room for three, it keeps 90 and shows a worst
  case of 40, though a step at 89 then costs 89. Counting every step would keep 40, for under 60.
- **What happens to an upload that would take a run over its budget?** It's refused, and nothing is
  deleted to make room, since SPEC.md has the service only propose. To make room in a live run, a
  lead raises its budget, or thins it to a lower one and then raises that. A thinning fills its
  budget, so a job that's still running is likely to have its very next checkpoint refused. The
  alternative is to accept the upload, and leave the run over its budget until a lead thins it.
- **Does a branch's computing time start from zero?** No. Its steps and its time both go on from
  the checkpoint that it branched from, and an upload that reports less is refused.
- **Should one group be able to fill the server's memory?** It can, within its limits, since every
  checkpoint has a row in memory. All groups' uploads and proposals then get 507 or 503, so nobody
  can thin, and logins may fail, until the operator gives it more. A full disk can refuse a thinning
  too. The alternatives are a much lower limit on a group's files, or tables on disk.
- **Should someone have to agree to join a group?** They don't. So any lead can add and remove
  anyone, and that person's retries of earlier writes, in any group, then get 409 `already_done`
  in place of the first reply. Nothing is lost or done twice.
- **How is an account or a group recovered?** It isn't. A password can't be changed or reset, and an
  admin can't give a group a new lead, so a group whose only lead is gone can't thin its runs.

## Rules that must always hold
1. My run's first and last checkpoints, those that we pinned and those that a run branches from are
   never discarded. A budget too small for them is refused, and no other is.
2. A run never keeps more than its budget.
3. No other choice of files within the budget has a shorter longest recomputation.
4. No file is deleted unless a lead of my group accepted a proposal that listed it, and the run's
   checkpoints haven't changed since it was proposed. No file that would still fit is discarded.
5. When I ask for a step, I get the nearest checkpoint at or before it that's still stored, and the
   cost of catching up from there.
6. A checkpoint whose upload was acknowledged comes back byte for byte, even after a crash.
7. Nobody outside my group sees or changes our runs.

## Other rules
- A run has no budget until a lead accepts one. Raising a budget takes a proposal too.
- A run has one open proposal at most. A newer one replaces it, and an upload, a change of pin or a
  new branch point closes it.
- A budget counts only the run's own files. A branch's origin counts against its parent.
- Where several choices tie, the one with the fewest bytes is topped up with files that still fit,
  spread over the run.
- Uploads may arrive in any order, but a later step can't report less computing time. A stored step
  can't be replaced, and an empty file is refused. To redo steps, or to get past one that reported
  the wrong time, branch from an earlier checkpoint.
- A discarded step can be uploaded again, with the computing time that it first had. Its bytes
  aren't compared with the old file's. Until then it can't be pinned or branched from.
- Any member may pin or unpin any checkpoint. Runs and groups can't be deleted, so a branch point
  stays for good.
- Asking a branch for a step before its origin is answered from its parent. A step before the first
  checkpoint gets 404.
- The cost of a step that was never uploaded is read off a line through the uploaded steps on either
  side, or else the last two, and rounded up. It's null if the run has only one to go by, counting
  its origin, or if it would be over 10^15 seconds.
- A group always has a lead. An admin sees nothing of a group that they aren't in, except that its
  name is taken.
- A key acts as the member who made it, so it loses a group when they do.
- A download stops about a second after its reader leaves the group, and within 30 s of a logout
  or of their key being revoked. One that has begun goes on if its file is discarded.
- Nobody can sign up with a name that has an @ after its first character.
- Names of groups and runs have 1 to 100 lower-case letters, digits, hyphens or underscores. Steps,
  seconds and budgets are whole numbers from 0 to 10^15.
- A file may have 1 TiB, a run 100,000 checkpoints including discarded ones, and a group 100,000
  runs, 10 million files and by default 10^15 bytes.
