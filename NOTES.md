# Notes

## Open questions
- Does a request that finds its work already done "save" anything, as far as a waiting WITHDRAW or
  DROP goes? The ticket doesn't say. I count it, since its caller is told that the upload or the
  piece is there, and a needless `ERR conflict` only costs a repeat.

## Rules that must always hold
1. A piece that I was told is safe is still there after a crash at any later write, even a crash
   during recovery, until I take it back.
2. A torn piece is never listed as held: my missing list is exactly what I still have to send.
3. Finishing the same upload again gives me the same receipt number, and never a second filing.
4. Nobody else's filing has my receipt number.
5. A receipt means that the server has my whole bundle, byte for byte.
6. No other accountant can see or change my uploads.
7. My piece is flushed once it has waited the set time, or sooner if enough bytes are waiting.
8. Starting the server while the pieces file is away costs me nothing: with the file back, my safe
   pieces and my filings are all there.
9. No power cut, at any write, leaves a folder that the server refuses for lack of a pieces file.
10. Taking back a piece or an upload never harms any other safe piece or any filing, mine or
    anyone's, whatever races with it and wherever the power is cut.
11. What I was told is taken back stays gone after any crash. If the crash came before the reply,
    it's either all still there or all gone.
12. Once FILL has answered, the pieces that it filled in survive any crash.
13. FILL never replaces a piece that the upload holds, so it's safe to repeat.
14. A disk failure that has passed never makes the server refuse me.
15. The server never changes a data folder other than the one that it started on.
16. Once I've had the reply to a WITHDRAW or a DROP, an earlier copy that's waiting in the server
    takes back nothing that I save afterwards.

## Other rules
- The simulated disk of SPEC.md is the one that the tests use. The built server uses a real folder.
- "The same upload" means the same accountant and the same name, until it's dropped. Nothing of a
  dropped upload counts for or against the next one of that name.
- Nothing expires by itself, and there are no quotas.
- Requests that race take effect one at a time. A PUT never leaves a piece in an upload that it
  doesn't fit.
- Receipts count from 1, across all accountants, with no gaps.
- A piece takes whole 4 KiB blocks. It only makes `pieces` grow if no unbroken stretch of the room
  that was taken back can hold it. The file never shrinks.
- The room of a PUT that lost a race is used again too. That of a damaged piece isn't, and nor is
  what a crash or a failure left at the end of the file. A filing's list of pieces always goes at
  the end.
- A piece that was filled in shares the filing's bytes, so taking it back frees no room. If the disk
  spoils them, every bundle that shares them is spoiled.
- A FILL fills in all of its pieces or none. If the disk has spoiled any of them, it gets
  `ERR damaged`. One that has none to fill in never gets `ERR full`, and only writes if a WITHDRAW
  or a DROP of that upload is in doubt.
- Each piece that a FILL fills in counts as 48 bytes toward `--flush-bytes`.
- BEGIN, PUT and FILL get `ERR full` once about 60% of the memory limit is in use, which leaves room
  to finish and fetch uploads, however many are finished. WITHDRAW and DROP never get it, and nor
  does a PUT of a piece that's held. A FINISH, FETCH, SHOW, WITHDRAW or FILL waits for memory if it
  has to. If none comes free, it gets `ERR busy`, even between two pieces, and the connection
  closes.
- A FINISH or a FILL waits for any other FINISH, FILL, WITHDRAW or DROP of the same upload, and they
  wait for it. After a mismatch, the upload isn't read again until its pieces change or the server
  restarts.
- Against a WITHDRAW or a DROP that has waited, a repeat counts as saving too: a BEGIN that resumes
  the upload, a PUT of a piece that's held, and any FILL, for all the upload's filled-in pieces. So
  may a BEGIN or a PUT that failed after it was put in line for the disk.
- One that goes in line for the disk as soon as it arrives hasn't waited, so it takes back what was
  already in that line. A BEGIN or a PUT that comes after it takes effect after it.
- What other connections have saved is remembered in about a 32nd of the memory limit, which the
  accountants who have requests running share evenly. If my share overflows, a WITHDRAW or a DROP of
  mine that's waiting gets `ERR conflict` for whatever my other connections have saved meanwhile.
- A WITHDRAW or a DROP that got `ERR disk` may still take effect at the next start, whatever a
  status says meanwhile. It can't once any later write has succeeded, or a PUT to that upload has
  got `SAFE`, or a FILL of it has got a status.
- A WITHDRAW or a DROP that has nothing to take back writes nothing, unless the last flush failed.
- The journal is compacted when an upload is filed or dropped, if it has grown by `--compact-bytes`
  and by the size of its last summary. Otherwise it's compacted after 64 times that growth.
- Starting needs room on the disk for a new copy of the journal's summary, and reads every piece of
  every unfinished upload. Without that room, or if a read fails, it exits with 1 and loses nothing.
  It needs little more memory than the books did.
- A piece that the disk spoils after it was flushed goes back on the missing list at the next start,
  or when a FINISH reads it. A filing that it spoils keeps its receipt, and only FETCH and FILL
  notice.
- Damage that runs to the journal's end may pass for a torn write. The records that it covers are
  dropped with a line in the log, even a filing's, and rules 1, 3, 4, 11 and 12 don't cover that. If
  it's only in the very last record, that's never a filing, a WITHDRAW or a DROP that was answered,
  since a blank record is flushed after their batch first.
- A damaged record with a whole one after it stops the server from starting, as does a missing
  journal beside a `pieces` file.
- The server needn't notice a journal that was cut off, or put back from an older copy. Rules 1, 3,
  4 and 11 don't cover that.
- A start that's refused for lack of `pieces` exits with 4 even on a full disk. If the file goes
  once a start has opened it, that start exits with 1.
- While something else has moved, replaced or cut `pieces`, or added more than a byte to it, a PUT
  or a FINISH that has to write to it gets `ERR disk`.
- `pieces` may be a link within the data folder, and counts as missing if that leads nowhere. With a
  link out of the folder, the server exits with 1.
- A connection is closed after 60 s of silence, or if one request takes over 10 minutes to arrive.
- SIGTERM gives running requests about 10 s. A FINISH that's cut off can be sent again.
