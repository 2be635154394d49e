# Notes

## Open questions
- **Which disk is the simulated one?** SPEC.md has the server store its data "on a simulated disk".
  The server is written against Stet's disk port. The tests run the whole server on Stet's simulated
  disk, which loses, reorders and tears writes that weren't flushed, and they cut its power. The
  built program uses a real folder, and has no switch that cuts the power.
- **What makes two uploads "the same upload"?** Here it's the accountant and the name that they gave
  it. The same bytes under another name are another filing.
- **May an unfinished upload ever be dropped?** SPEC.md says that a safe piece survives, so nothing
  expires or can be canceled, and an abandoned upload keeps its disk space and its memory.
- **May a wrong piece be replaced?** For the same reason, it can't be. So after `ERR mismatch` that
  name can never be filed, and the whole bundle has to be sent again under another. The alternative
  is a request that drops an unfinished upload.
- **Should accountants have quotas?** They have none, so one can fill the disk, the memory or the
  connections for everyone. A quota would need the size of the largest honest customer.
- **Should the server start on a full disk, or with a piece that it can't read?** It exits with 1,
  and loses nothing. But nobody gets a missing list or a receipt until the disk is mended. It could
  instead keep some space in reserve for starting, and list an unreadable piece as missing.
- **Must receipts outlast a disk that loses flushed data?** SPEC.md only speaks of crashes. Damage
  to any one record can't break rules 3 and 4. But if the end of the journal is cut off or wiped,
  from a filing's record onward, or an older copy is put back, the server doesn't notice. That
  filing is forgotten and its number is given again. Keeping the count of receipts in a second file
  would notice the loss of the journal alone, for another flush. For the whole folder, it would take
  a copy on another disk.

## Rules that must always hold
1. A piece that I was told is safe is still there after a crash at any later write, even a crash
   during recovery.
2. A torn piece is never listed as held: my missing list is exactly what I still have to send.
3. Finishing the same upload again gives me the same receipt number, and never a second filing.
4. Nobody else's filing has my receipt number.
5. A receipt means that the server has my whole bundle, byte for byte.
6. No other accountant can see or change my uploads.
7. My piece is flushed once it has waited the set time, or sooner if enough bytes are waiting.
8. Starting the server while the pieces file is away costs me nothing: with the file back, my safe
   pieces and my filings are all there.
9. No power cut, at any write, leaves a folder that the server refuses for lack of a pieces file.

## Other rules
- Receipts count from 1, across all accountants, with no gaps.
- A piece takes whole 4 KiB blocks.
- BEGIN and PUT get `ERR full` once about 60% of the memory limit is in use, which leaves room to
  finish and fetch uploads. A FINISH or a FETCH waits for memory if it has to. If none comes free,
  it gets `ERR busy`, even between two pieces, and the connection closes.
- A FINISH waits for any other FINISH of the same upload. After a mismatch, the upload isn't read
  again until the server restarts.
- The journal is compacted when an upload finishes, if it has grown by `--compact-bytes` and by the
  size of its last summary. If none finishes, it's compacted after 64 times that growth.
- Starting needs room on the disk for a new copy of the journal's summary, and reads every piece of
  every unfinished upload. It needs little more memory than the books did.
- A piece that the disk spoils after it was flushed goes back on the missing list at the next start,
  or when a FINISH reads it. A filing that it spoils keeps its receipt, and only FETCH notices.
- If the disk spoils the journal's very last record after it was flushed, that looks like a torn
  write. The record is dropped with a line in the log, and its BEGINs and pieces have to be sent
  again. It's never a filing whose receipt was given, since a blank record is flushed after each
  batch of filings first.
- Damage to an earlier record stops the server from starting, as does a missing journal beside a
  `pieces` file.
- A start that's refused for lack of `pieces` writes nothing, so it exits with 4 even on a full disk.
  A link that leads nowhere counts as no `pieces` file. If the file goes once a start has opened it,
  that start exits with 1.
- A connection is closed after 60 s of silence, or if one request takes over 10 minutes to arrive.
- SIGTERM gives running requests about 10 s. A FINISH that's cut off can be sent again.
