# Reviews

## 2027-01-09, at 9d2d27b
Three bugs, all seen on the built server. None is in ordinary use, or after a crash alone. D(x) is
the digest of x, and to "file" a bundle is to send BEGIN, its PUTs and FINISH.

### Bugs, worst first
**1. If the data folder is replaced while the server runs, it destroys the new folder's journal.**
- Input: Bo files `bos` in the folder `other`, gets `RECEIPT 1`, and that server is stopped. A
  server is started on `data`, and Ann files `acme`. While it runs, do `mv data old; mv other data`.
  Ann sends `BEGIN x 1 1 D(a)`, gets `ERR disk`, and repeats it as README.md says to. Restart.
- Right: `STATUS bos` gives Bo `RECEIPT 1` (rules 1 and 3). The server never opened or locked that
  folder, so it should go on refusing, as it does when just `pieces` is replaced.
- Seen: the repeat gets `MISSING 1 0`, and `data/journal` is now the first folder's. After the
  restart, which logs no warning, Bo gets `ERR unknown`, and no copy of his journal is left. Ann's
  `STATUS acme` gives `RECEIPT 1`, and her FETCH gives `ERR damaged`.
- The same happens if `data` is a link that's pointed elsewhere. It also happens if a second server
  is running on the new folder and holds its lock, and is restarted before it writes again.

**2. Finishing the uploads in full books stops others' FETCH and FINISH until a restart.**
- Input: start with `STET_MEMORY=64M` and `--flush-after 0s`. Bo files `old`, and sends all of
  `ready`, each 4 MiB in pieces of 1 MiB. On 40 connections, Ann begins bundles of one byte, with
  names like `7-1234`, and sends each its piece, until `ERR full` (about 96,000). Bo can still fetch
  `old`. Ann finishes them all, and hangs up. Bo sends `FETCH old`, and then `FINISH ready`.
- Right: his bundle, and a receipt. NOTES.md says that `ERR full` "leaves room to finish and fetch
  uploads", and the same books fit easily after a restart.
- Seen: each waits 30 s and gets `ERR busy`, on an idle server, and again a minute later. So does a
  PUT of 1 MiB. The log says that long-lived data takes 47 MB. After a restart it takes 29 MB, and
  they all work at once. It's the same with 128M (262,000 bundles) and 256M (524,000). With 32M,
  of those three only the PUT fails.

**3. Damage to the journal's last two blocks gives a filing's receipt to someone else.**
- Input: in a new folder, Ann files `acme` and gets `RECEIPT 1`. Kill the server. Flip a bit of
  `journal` at 8,152 bytes before its end, and another at 4,086, or else zero its last 8 KiB. Start
  it. Bo files a bundle, and Ann sends `FINISH acme`.
- Right: exit code 4, as with the first flip alone, or Ann keeps her receipt. NOTES.md says that
  only the very last record can be dropped, that it's never a filing that was answered, and that
  "damage to an earlier record stops the server from starting". See also rules 3 and 4.
- Seen: it logs "dropped the journal's last 8192 bytes", and starts. Bo gets `RECEIPT 1`, and Ann
  gets `RECEIPT 2`. The owner may prefer to accept this, like a journal that's cut off, and then
  it's NOTES.md that's wrong.

### Known gaps that could hurt a user, for the owner to decide
Each is named in README.md or NOTES.md, and behaves as they say.
- With one bit of a filing spoiled, the correction that shared it can't be fetched either, though
  both still quote their receipts. Neither can be mended, since a PUT gets `ERR filed`. FETCH stops
  at that piece, so the good ones after it are out of reach too.
- FILL from that filing gets `ERR damaged` and fills in nothing (the open question in NOTES.md). It
  works once the spoiled piece has been sent, but the reply doesn't say which that is.
- A held piece that the disk has spoiled is still listed as held, and sending it again gets `SAFE`
  without mending it. Only a FINISH or a restart finds out.
- If the journal's last record is spoiled, a piece that got `SAFE` is missing again.
- With the journal cut back to its first block, the server starts with no warning, Ann's filing is
  unknown, and Bo gets her receipt number.
- With `pieces` cut short, it starts, drops the safe pieces for good, and quotes receipts for
  filings that can't be fetched.
- A DROP got `ERR disk`, and STATUS then showed the upload with its piece. After a restart it was
  gone.
- With no room to write, a DROP gets `ERR disk`, and a restart fails, so nobody can even fetch.
- There are no quotas. Once Ann has filled the books, Bo's BEGIN gets `ERR full`.

### What else was tried, and held
- 1.3 million random requests from 12 callers, compared with a separate model, through 530 kills and
  frequent compactions. For 180,000 of them, syncs, writes and truncations failed at random. No safe
  piece or filing was lost, and the receipts had no gap or repeat. Real power cuts weren't tried.
- 600 races of FILL, PUT, WITHDRAW, DROP and FINISH on one upload, and long pipelines of requests
  beside another accountant's PUTs.
- The edges of the limits on names, numbers and lines, strangers, another accountant's names, a
  half-closed connection, a second server, and the server's own journal as a bundle.
- Replacing, removing, cutting and adding to `pieces` and `journal` while in use. Nothing was called
  safe that wasn't. But a mere `touch` of `pieces`, between a start and its first write, makes every
  PUT get `ERR disk` until a restart.
- With 32 MB to 1 GB: full books, dropping everything, and crowds of the largest FILLs and of slow
  FETCHes. Also a start that finds 20,000 uploads damaged, which took 4 s.

### What's called proved
With all of these slips in a scratch copy, `stet prove` still passed, so README.md now says less:
- FETCH sends just the receipt of a large bundle, and SHOW just the status of a large upload.
- SHOW's HELD lines have the wrong numbers.
- BEGIN passes on another digest, and FILL passes on another source, or is taken for a STATUS.
- Giving back a batch's reserved room, or writing a summary, marks held blocks as free.
