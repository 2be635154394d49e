# Reviews

## 2027-01-09, at 9d2d27b
Three bugs, all seen on the built server. None is in ordinary use, or after a crash alone. D(x) is
the digest of x, and to "file" a bundle is to send BEGIN, its PUTs and FINISH.

### Bugs, worst first
**1. If the data folder is replaced while the server runs, it destroys the new folder's journal.**
- Input: Bo files `bos` in the folder `other`, gets `RECEIPT 1`, and that server is stopped. A
  server is started on `data`, and Ann files `acme`. While it runs, do `mv data old; mv other data`.
  Ann sends `BEGIN x 1 1 D(a)`, gets `ERR disk`, and repeats it as README.md says to. Restart.
- Right: `STATUS bos` gives Bo `RECEIPT 1` (rules 1 and 3). The server never opened or locked that
  folder, so it should go on refusing, as it does when just `pieces` is replaced.
- Seen: the repeat gets `MISSING 1 0`, and `data/journal` is now the first folder's. After the
  restart, which logs no warning, Bo gets `ERR unknown`, and no copy of his journal is left. Ann's
  `STATUS acme` gives `RECEIPT 1`, and her FETCH gives `ERR damaged`.
- The same happens if `data` is a link that's pointed elsewhere. It also happens if a second server
  is running on the new folder and holds its lock, and is restarted before it writes again.

**2. Finishing the uploads in full books stops others' FETCH and FINISH until a restart.**
- Input: start with `STET_MEMORY=64M` and `--flush-after 0s`. Bo files `old`, and sends all of
  `ready`, each 4 MiB in pieces of 1 MiB. On 40 connections, Ann begins bundles of one byte, with
  names like `7-1234`, and sends each its piece, until `ERR full` (about 96,000). Bo can still fetch
  `old`. Ann finishes them all, and hangs up. Bo sends `FETCH old`, and then `FINISH ready`.
- Right: his bundle, and a receipt. NOTES.md says that `ERR full` "leaves room to finish and fetch
  uploads", and the same books fit easily after a restart.
- Seen: each waits 30 s and gets `ERR busy`, on an idle server, and again a minute later. So does a
  PUT of 1 MiB. The log says that long-lived data takes 47 MB. After a restart it takes 29 MB, and
  they all work at once. It's the same with 128M (262,000 bundles) and 256M (524,000). With 32M,
  of those three only the PUT fails.

**3. Damage to the journal's last two blocks gives a filing's receipt to someone else.**
- Input: in a new folder, Ann files `acme` and gets `RECEIPT 1`. Kill the server. Flip a bit of
  `journal` at 8,152 bytes before its end, and another at 4,086, or else zero its last 8 KiB. Start
  it. Bo files a bundle, and Ann sends `FINISH acme`.
- Right: exit code 4, as with the first flip alone, or Ann keeps her receipt. NOTES.md says that
  only the very last record can be dropped, that it's never a filing that was answered, and that
  "damage to an earlier record stops the server from starting". See also rules 3 and 4.
- Seen: it logs "dropped the journal's last 8192 bytes", and starts. Bo gets `RECEIPT 1`, and Ann
  gets `RECEIPT 2`. The owner may prefer to accept this, like a journal that's cut off, and then
  it's NOTES.md that's wrong.

### Known gaps that could hurt a user, for the owner to decide
Each is named in README.md or NOTES.md, and behaves as they say.
- With one bit of a filing spoiled, the correction that shared it can't be fetched either, though
  both still quote their receipts. Neither can be mended, since a PUT gets `ERR filed`. FETCH stops
  at that piece, so the good ones after it are out of reach too.
- FILL from that filing gets `ERR damaged` and fills in nothing (the open question in NOTES.md). It
  works once the spoiled piece has been sent, but the reply doesn't say which that is.
- A held piece that the disk has spoiled is still listed as held, and sending it again gets `SAFE`
  without mending it. Only a FINISH or a restart finds out.
- If the journal's last record is spoiled, a piece that got `SAFE` is missing again.
- With the journal cut back to its first block, the server starts with no warning, Ann's filing is
  unknown, and Bo gets her receipt number.
- With `pieces` cut short, it starts, drops the safe pieces for good, and quotes receipts for
  filings that can't be fetched.
- A DROP got `ERR disk`, and STATUS then showed the upload with its piece. After a restart it was
  gone.
- With no room to write, a DROP gets `ERR disk`, and a restart fails, so nobody can even fetch.
- There are no quotas. Once Ann has filled the books, Bo's BEGIN gets `ERR full`.

### What else was tried, and held
- 1.3 million random requests from 12 callers, compared with a separate model, through 530 kills and
  frequent compactions. For 180,000 of them, syncs, writes and truncations failed at random. No safe
  piece or filing was lost, and the receipts had no gap or repeat. Real power cuts weren't tried.
- 600 races of FILL, PUT, WITHDRAW, DROP and FINISH on one upload, and long pipelines of requests
  beside another accountant's PUTs.
- The edges of the limits on names, numbers and lines, strangers, another accountant's names, a
  half-closed connection, a second server, and the server's own journal as a bundle.
- Replacing, removing, cutting and adding to `pieces` and `journal` while in use. Nothing was called
  safe that wasn't. But a mere `touch` of `pieces`, between a start and its first write, makes every
  PUT get `ERR disk` until a restart.
- With 32 MB to 1 GB: full books, dropping everything, and crowds of the largest FILLs and of slow
  FETCHes. Also a start that finds 20,000 uploads damaged, which took 4 s.

### What's called proved
With all of these slips in a scratch copy, `stet prove` still passed, so README.md now says less:
- FETCH sends just the receipt of a large bundle, and SHOW just the status of a large upload.
- SHOW's HELD lines have the wrong numbers.
- BEGIN passes on another digest, and FILL passes on another source, or is taken for a STATUS.
- Giving back a batch's reserved room, or writing a summary, marks held blocks as free.

## 2027-01-09, second review, at d77d5d8
Four more bugs, all seen on the built server. The code hasn't changed, so the three above are still
open. Disk failures were injected with `strace -f -p PID -e inject=…`.

### Bugs, worst first
**4. A DROP or a WITHDRAW from a closed connection destroys pieces that were called safe later.**
- Input: Ann has sent all of `big`, 256 MiB in pieces of 1 MiB, and `BEGIN x 9 6 D(income-12)`. She
  sends `FINISH big` and `DROP x D(income-12)` together, and the connection closes with no reply.
  She reconnects at once, repeats the DROP, and gets `DROPPED`. Only then does she begin `x` again,
  with the same line. She sends both pieces, and gets `SAFE 0` and `SAFE 1`. STATUS gives
  `MISSING 0`. A second later she sends `STATUS x` again.
- Right: `MISSING 0` (rule 1). She took nothing back after those pieces were safe, and she repeated
  the DROP just as README.md says to: before beginning the same bundle again.
- Seen: `ERR unknown`, in 5 runs of 5, and after a restart too. The closed connection's DROP took
  effect when its FINISH ended, and nobody was told. With piece 0 held and `WITHDRAW x 0 D(income)`
  in place of the DROP, piece 0 gets `SAFE 0` and is then missing again. She's at risk for as long
  as the FINISH takes. If the owner accepts this, README.md has to warn against sending a WITHDRAW
  or a DROP before the earlier replies have come.

**5. After a brief disk failure, nobody can send a piece or file until a restart.**
- Input: Bo has sent all of `ready`. Ann sends `BEGIN a 9 6 D(income-12)` and `incone` as piece 0,
  and withdraws it. She sends `income` as piece 0, while one sync and one truncation of `pieces`
  fail: `-P data/pieces -e inject=fsync:error=EIO:when=1 -e inject=ftruncate:error=EIO:when=1`. She
  gets `ERR disk`. Stop strace, so that the disk is sound. She repeats the PUT, and Bo sends
  `FINISH ready`.
- Right: `SAFE 0` and a receipt. README.md says to repeat a request that got `ERR disk`, and that
  works after the same two failures if nothing had been taken back.
- Seen: both get `ERR disk`, and so does Bo's PUT to a new upload, at once and 70 s later. The log
  says of `pieces` that "it has changed since it was read", though only the server has touched it.
  After a restart they work, and nothing is lost. Of 12 random runs in which some syncs and
  truncations failed, 8 ended with that message and `ERR disk` for every repeat.

**6. A long token is accepted at the start, but can never sign in.**
- Input: `TOKENS=ann:T`, where T has 507 characters or more, as `openssl rand -hex 256` gives. Send
  `HELLO T`.
- Right: `WELCOME`, or else exit code 2. README.md says to use long tokens and gives no limit, and
  the server's message for a bad `TOKENS` says that a token can have up to 16,384 bytes.
- Seen: it starts with no warning, and HELLO gets `ERR bad_request`. With 506 it gets `WELCOME`.

**7. While syncs fail, callers who repeat their PUTs keep others from getting any reply.**
- Input: Ann withdraws a piece. Then every sync takes 5 ms and fails, by
  `-e inject=fsync:error=ENOSPC:delay_exit=5000`. Bo's BEGIN gets `ERR disk`. For 20 s, Ann repeats
  a PUT of one byte on each of 8 connections, whenever it gets `ERR disk`. After the first second,
  Bo repeats his BEGIN.
- Right: `ERR disk` about as soon as Ann's PUTs get it, since `--flush-after` is 5 ms.
- Seen: he hears nothing for 19 s, until she stops, though she gets 2,200 replies. Nothing is lost.

### More gaps that could hurt a user, for the owner to decide
- If a piece of an unfinished upload can't be read, as with a bad sector, every start exits with 1.
  So nobody can fetch a sound filing, and that upload can't be dropped. The log doesn't say which
  piece it is. NOTES.md names this.
- A start reads a filled-in piece once for each upload that holds it. With 100 unfinished FILLs of
  one 256 MiB filing, nobody was served for 21 s, though `pieces` had just 256 MiB.
- NOTES.md says that a start needs little more memory than the books did. With 32 MB, full books and
  one upload of 16,384 pieces under a name of 128 characters, it took 31 MB where they took 21. If
  the accountant's name has 255, it took 42 MB. It started, but a container's limit could kill it.
- Bug 2 can also reset a FINISH with no reply, where NOTES.md promises `ERR busy`. That was seen
  once in 22 runs, with 64 MB and such an upload in the books.

### What else was tried, and held
- 11,483 power cuts. The disk was rebuilt from the built server's system calls, with unsynced writes
  lost, torn or garbled, and unsynced renames undone. Up to 8 callers sent every kind of write, with
  frequent compactions, and in most runs some syncs failed too. After each cut, every upload was as
  its caller had been told, give or take the request in flight, and could be filed and fetched. No
  cut came during a recovery. With the syncs of `pieces` left out, the check failed, as it should.
- A `pieces` file that can't grow, one that's moved away and back, a write that fails within a
  batch, a flush of 70 s, and a DROP whose caller resets the connection while the disk is slow.
- SIGTERM and SIGINT with writes waiting, SIGTERM among 100 FINISHes, and kills as the journal is
  replaced. Garbage at the journal's end, both files as links, odd folder names and odd `TOKENS`.
- Books filled with filings alone, from 32 to 96 MB, and full books with every other piece or upload
  taken back. No leak in a million requests for unknown names, or in 60,000 mismatches and DROPs.
- Crowds that stall in a PUT or never read, and a PUT and a FETCH that each take two minutes.
