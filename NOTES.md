# Notes

## Rules that must always hold
1. A piece that I was told is safe, or that a FILL has answered for, is still there after a crash at
   any later write, even a crash during recovery, until I take it back.
2. A torn piece is never listed as held: my missing list is exactly what I still have to send.
3. Finishing the same upload again gives me the same receipt number, and never a second filing.
   Nobody else's filing has that number.
4. A receipt means that the server has my whole bundle, byte for byte.
5. No other accountant can see or change my uploads.
6. My piece is flushed once it has waited the set time, or sooner if enough bytes are waiting.
7. Starting the server while the pieces file is away costs me nothing: with the file back, my safe
   pieces and my filings are all there. No power cut, at any write, leaves a folder that the server
   refuses for lack of that file.
8. Taking back a piece or an upload never harms any other safe piece or any filing, mine or
   anyone's, whatever races with it and wherever the power is cut. Once I've had its reply, an
   earlier copy of the request that's waiting in the server takes back nothing that I save
   afterwards.
9. What I was told is taken back stays gone after any crash. If the crash came before the reply,
   it's either all still there or all gone.
10. FILL never replaces a piece that the upload holds, so it's safe to repeat.
11. A disk failure that has passed never makes the server refuse me.
12. The server never changes a data folder other than the one that it started on.

## Other rules
These are the ones that neither SPEC.md nor README.md gives.

### Uploads
- "The same upload" means the same accountant and the same name, until it's dropped. Nothing of a
  dropped upload counts for or against the next one of that name.
- Nothing expires by itself, and there are no quotas.
- Requests that race take effect one at a time. A PUT never leaves a piece in an upload that it
  doesn't fit.
- After a mismatch, the upload isn't read again until its pieces change or the server restarts.
- A FILL fills in all of its pieces or none, and gets `ERR damaged` if the disk has spoiled any of
  them. Each counts as 48 bytes toward `--flush-bytes`.

### Taking back
- A FINISH or a FILL waits for any other FINISH, FILL, WITHDRAW or DROP of the same upload, and they
  wait for it.
- Against a WITHDRAW or a DROP that has waited, a request that finds its work already done counts as
  saving: a BEGIN that resumes the upload, a PUT of a piece that's held, and any FILL, for all the
  upload's filled-in pieces. So may a BEGIN or a PUT that failed after it was put in line for the
  disk.
- A WITHDRAW or a DROP that goes in line for the disk as soon as it arrives hasn't waited, so it
  takes back what was already in that line. A BEGIN or a PUT that comes after it takes effect after
  it.
- What other connections have saved is remembered in about a 32nd of the memory limit, which the
  accountants who have requests running share evenly. If my share overflows, a WITHDRAW or a DROP of
  mine that's waiting gets `ERR conflict` for whatever my other connections have saved meanwhile.
- A WITHDRAW or a DROP that got `ERR disk` may still take effect at the next start, whatever a
  status says meanwhile. It can't once any later write has succeeded, or a PUT to that upload has
  got `SAFE`, or a FILL of it has got a status.
- A WITHDRAW or a DROP that has nothing to take back only writes if the last flush failed. A FILL
  that has nothing to fill in only writes if a WITHDRAW or a DROP of that upload is in doubt.

### Memory and connections
- BEGIN, PUT and FILL get `ERR full` once about 60% of the memory limit is in use, which leaves
  enough to finish and fetch uploads, however many are finished. A PUT of a piece that's held never
  gets it, and nor does a FILL that has nothing to fill in.
- A FINISH, FETCH, SHOW, WITHDRAW or FILL waits for memory if it has to. If none comes free, it gets
  `ERR busy`, even between two pieces, and the connection closes.
- A connection is closed if one request takes over 10 minutes to arrive.
- SIGTERM gives running requests about 10 s. A FINISH that's cut off can be sent again.

### The pieces file
- A piece takes whole 4 KiB blocks, and a filing's list of pieces always goes at the end of the
  file. The file never shrinks.
- The room of a PUT that lost a race is used again. That of a damaged piece isn't, and nor is what a
  crash or a failure left at the end of the file.
- A piece that the disk spoils after it was flushed goes back on the missing list at the next start,
  or when a FINISH reads it. A filing that it spoils keeps its receipt, and only FETCH and FILL
  notice. Every bundle that was filled in with those bytes is spoiled too.
- While something else has moved, replaced or cut `pieces`, or added more than a byte to it, a PUT
  or a FINISH that has to write to it gets `ERR disk`.
- A start that's refused for lack of `pieces` exits with 4 even on a full disk. If the file goes
  once a start has opened it, that start exits with 1.
- `pieces` or `journal` may be a link within the data folder, and `pieces` counts as missing if that
  leads nowhere. With a link out of the folder, a start exits with 1.

### The journal
- The journal is compacted when an upload is filed or dropped, if it has grown by `--compact-bytes`
  and by the size of its last summary. Otherwise it's compacted after 64 times that growth.
- A damaged record with a whole one after it stops the server from starting, as does a missing
  journal beside a `pieces` file.
- Rules 1, 3 and 9 don't cover a journal that was cut short or put back from an older copy, or
  damage that runs to its end. The records that such damage covers are dropped with a line in the
  log. If it's only in the very last record, that's never a filing, a WITHDRAW or a DROP that was
  answered.
