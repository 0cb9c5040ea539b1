# Reviews

## 2027-01-09, of 149e9c5
I found no lost read, wrong answer or panic, and one small bug in timing. OLD stands for `ACGTACGA TTGGCCAC`.

### The bug
**Hundreds of laboratories that resume at once hold up the machine for over a third of a second.** It's only just over, and no read is lost.
- **Input:** With `--keep-bytes 300000000`, register 384 samples, and publish 2,500 reads of each in turn, with 150 letters between the tags. Connect 370 laboratories, have each send `STATS`, and wait half a second. Then each sends `RESUME sample first second 0 2499` for a sample of its own, all at once. Meanwhile a machine that was already connected sends an unknown read and `STATS` every 5 ms.
- **Right answer:** No wait is over a third of a second, since NOTES.md sets that limit on catching up, for any number of laboratories.
- **What it did:** The longest wait was 0.36 to 0.38 s in four runs of five, against 1 ms with nobody resuming. It's about a millisecond for each laboratory, so about 0.12 s with 100 of them. Lists have the same limit, and 300 clients that sent `UNKNOWN` at once, with 9,990 pairs kept, held up a machine for 0.44 s.

### For the owner to decide
I saw each of these. README.md or NOTES.md gives the rule behind all but the first.
- **A newcomer can wait up to 5 s behind one laboratory's replays.** With a gigabyte kept, a laboratory connected and sent `RESUME` for 384 samples in one write. A client that connected just after it got no reply for 2 to 3 s, and for up to 5 s with more samples. Those that were already connected, or came 0.1 s later, didn't wait. It looks like the listener's way of holding off new callers, so I don't count it as a bug. But it's well over NOTES.md's third of a second, and laboratories do reconnect together.
- **`RESUME … oldest` can be cut off at once,** however fast the laboratory reads, when reads are being dropped quickly. With 200 MB kept and reads of 1,000 letters at 600 MB/s, it got 0.4 MB and `BYE too_slow`. With reads of 150 letters, or from 20 MB back, it caught up.
- **An old number skips reads without a word after `REMOVE`.** A laboratory took oak's reads 1 and 2, and dropped, which let another client remove oak and register it again. After three more reads, `RESUME oak OLD 1 2` got just the third, and `OK after=2 through=3`. Rule 9 in NOTES.md makes no such exception, and the laboratory can't tell that it happened. README.md says the same of a restart.
- **Anyone can redirect a subscribed sample.** A stranger sent `RETAG oak GGGGTTTT CCCCAAAA` and `SUBSCRIBE mine OLD 1`. It then got oak's reads, and oak's laboratory got the others under oak's name, with unbroken numbers and no notice. A mistyped name in a `RETAG` would do much the same.
- **One passing subscriber loosens a sample until it's removed.** After `SUBSCRIBE oak OLD 3` and `UNSUBSCRIBE oak`, a sample four letters away with 1 error was refused, though oak's own laboratory allowed only 1.
- **One stray line costs the machine all its later reads.** A `READ` with tabs for spaces got `BYE not_a_command`, and the good read after it was never counted. The other commands accept tabs.
- **A client that publishes without reading its own subscription loses reads, and its sending gets no error.** It sent 200,000 in one write, which succeeded after a minute. Only 1,368 were counted.
- **Silent clients can keep the machine out.** With 17 of them in 1 GiB, the next connection got `BYE full`.
- **A slow laboratory can be reset with no `BYE`.** One that had 40,000 reads waiting at a shutdown, and took 1 MB/s, got 10,849. One that read steadily at 2 KB/s was dropped after a minute, as if it read nothing. At 10 KB/s it stayed.
- **Resuming many samples is slow with a gigabyte kept.** Fetching one missed read of each took 2.5 s for 384 samples, 10 s for 1,536 and 58 s for 10,000.

### What I tried, and found right
All of it was against the built program.
- A model written apart from the program, over 574 runs of 800 random steps on four connections. They had every command, tags of 4 to 32 letters, 0 to 3 MB kept, reads of up to 70,000 letters, and a shutdown. It compared the replies, hints and delivered lines.
- Six laboratories that each dropped and resumed 50 to 75 times, during 400,000 reads and 400 retags.
- Lines on each side of 1 MiB with both line endings, commands of 500,000 words, bytes that aren't UTF-8, odd numbers, and samples named `OK`, `READ`, `oldest` and `/a`.
- 10,000 samples with the longest names and tags in 256 MiB, with the longest lists asked for during retags and reads of a megabyte.
- The least memory that README.md allows for `--keep-bytes`, with reads of changing sizes. 16 stalled laboratories in 1 GiB, with and without numbers, and 380 on one sample.
- Laboratories that kept up with a machine at 1 GB/s, and ones that were cut off while they sent blank lines or `STATS`.

## 2027-01-09, of 222e5ff
This one looked where the review above didn't. I found no wrong answer or panic, and two bugs, of which the first loses reads. Both need many clients that each subscribe to thousands of samples. That's within README.md's limits, though 250 connections need a memory limit of about 15 GiB. Below, "the samples" are 9,999 with random tags of 8 letters and 0 errors.

### The bugs
**1. At a shutdown, other clients' subscriptions cost a fast laboratory its waiting reads.**
- **Input:** A laboratory sends `RESUME oak OLD 0 0`. Then 250 other clients each subscribe to all the samples, none of which gets a read. The machine sends 40,000 reads of oak, with 150 letters between the tags, and `STATS` confirms them. The broker gets SIGTERM, and 50 ms later the laboratory starts to read, as fast as it can.
- **Right answer:** All 40,000, and `BYE shutdown`. NOTES.md gives a laboratory about three seconds to take its waiting reads. This one takes them in 0.06 s if the same 250 are connected, but only one subscribes.
- **What it did:** The laboratory got 1,644 reads, and was reset after about 4.2 s with no `BYE`, in five runs of five. The broker exited with 0. With 200 other clients it got them all, but only after 3.1 s. With 370 clients on 10,000 samples, the broker took 8 to 10 s to exit.

**2. Slow laboratories hold up the machine for seconds when they're dropped.** Ones that disconnect together do too.
- **Input:** 250 laboratories each subscribe to all the samples, and stop reading. The machine sends 40,000 reads of one sample, with 150 letters between the tags. For the next 75 s, a client that's already connected sends a read and `STATS` every 5 ms.
- **Right answer:** No long wait, since rule 6 in NOTES.md says that a slow laboratory never holds up the machine. If each subscribes to just that one sample, the longest wait is 0.04 s.
- **What it did:** The laboratories were dropped, and the longest wait was 4.1 s. When they all closed their connections instead, it was 3.9 to 4.5 s, in three runs. It was 0.5 s for 60 laboratories, which is about the size of test/limits.stet. For 370, it was 0.15 s with 384 samples, 1 s with 1,536 and 5.8 s with 10,000.

### For the owner to decide
I saw each of these, and the review above doesn't list them.
- **A machine that closes with a reply unread loses its last reads, with no error.** It sent `STATS` and 100,000 reads, and closed. Only 89,000 to 93,000 were counted. TCP resets such a connection, so the broker may be unable to help, but README.md doesn't warn of it. With no command before them, all of 300,000 were counted.
- **A last read with no newline vanishes.** Of three reads and a clean close, two were received, and none was counted as malformed. NOTES.md says so, but README.md doesn't.
- **Exchanging two samples' tags loses reads.** It takes three `RETAG`s, by way of a spare pair. After each of the first two, one sample's read was counted as unknown. This bears on the open question in NOTES.md.
- **Mistakes that have been put right can fill `UNKNOWN`.** 24 samples were registered after 1,000 reads each. Plain `UNKNOWN` then listed 20 pairs as `registered_late`, and left out a swapped pair that had since had 500 reads.
- **A laboratory that closes just its sending side gets `OK`, and then the end, with no `BYE`.** NOTES.md says that this ends the connection, but README.md doesn't.
- **Tags that all share every other letter slow the sorting.** With 10,000 such samples, tags of 32 letters and 1 error, it sorted 10,000 reads a second.

### What I tried, and found right
All of it was against the built program.
- Four machines at once, with 6,000 retags, another sample removed and registered 3,000 times, and four laboratories that each resumed over 120 times. All four got the same 400,000 reads in the same order.
- Resuming from 20 MB back behind one to four machines at full speed, with reads of up to 10,000 letters. Reconnecting 500 times to the last free place.
- A long run of 48,000 connections, 160,000 samples that were registered, retagged and removed, and 2.4 million unknown reads. Memory stayed at 17 to 20 MB.
- 16 stalled laboratories in 1 GiB, with reads of 20 sizes, and 7 beside 110 MB of the shortest kept reads. 370 stalled on one sample's shortest reads.
- 160 laboratories that were live or catching up at a shutdown, and began to read up to 3.6 s late. None got a gap or a garbled line, though those that were reset ended partway through one.
- A subscriber that asked for `UNKNOWN 10000` during a run at full speed, behind up to 100 other askers. It was never cut off.
- A connection for each batch of reads, replies in the middle of a machine's stream, and lists and replays for a client that had closed its sending side.
- Pauses of 70 s within lines, stopping the process for 65 s, SIGINT and other signals, restarting on the same port, and odd options and memory limits.
- First lines that resemble HTTP. Only malformed ones, such as `READ a HTTP/1.1`, were taken for it.
