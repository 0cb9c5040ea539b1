# Sequencer reads by barcode

This is a broker that sorts a sequencer's live output among laboratories. A sequencing center runs many samples together, and marks each with a pair of short tags. Each read begins with one tag and ends with the other. The broker finds the read's sample in spite of a few wrong letters, trims the tags, and copies the read to the laboratories that subscribe to that sample. It refuses a subscription whose tags could be confused with another sample's.

## Run it
Build the broker, and start it:

    stet build
    tmp/main --listen 127.0.0.1:7000 --tag-length 8 --keep-bytes 100000000

All the tags in a run have one length, from 4 to 32 letters, which is 8 by default. `--keep-bytes` says how much of the latest reads to keep for laboratories that resume, and is 0 by default. Nothing is saved, so a restart forgets everything. SIGTERM or SIGINT shuts the broker down. It exits with 2 for a bad option, and with 1 if it can't listen.

There's no sign-in. Anyone who can connect may publish, subscribe to or retag any sample, or remove one that has no subscribers. So listen only where you trust everyone.

Now play both a laboratory and the machine, in bash in another terminal:

    exec 3<>/dev/tcp/127.0.0.1/7000
    cat >&3 <<'END'
    SUBSCRIBE oak ACGTACGA TTGGCCAC 1
    SUBSCRIBE elm ACGTACCT TTGGCCAC 1
    READ r1 ACGTACGNGATTACATTGGCCAC IIIIIII#ABCDEFGIIIIIIII
    READ r2 ACGTACGAGATTACAGTGGCCAA IIIIIIIIABCDEFGIIIIIIII
    STATS
    UNKNOWN
    END
    head -n 6 <&3

That prints:

    OK
    ERR confusable oak ACGTACGT TTGGCCAC
    READ oak r1 1 0 GATTACA ABCDEFG
    OK received=2 assigned=1 unassigned=1 unknown=1 short=0 malformed=0
    OK 1
    UNKNOWN ACGTACGA GTGGCCAA reads=1 at_most=1 second_reverse_complement oak

Elm is refused because its tags are too near oak's. Read r1 reaches oak's laboratory with one error, and without its tags. Read r2 matches no sample, but it looks like oak's with the second tag reverse complemented.

## What can cost you reads
- A machine that closes its connection with a reply unread can lose its last reads. It should first send a last `STATS`, and read the reply.
- A last line with no newline isn't received. Closing just the sending side ends the connection, with no `BYE`.
- The machine has no place reserved for it, so connect it first, or a full broker would turn it away.
- A laboratory that falls 100,000 reads or 16 MiB behind gets the reads that were waiting, and then `BYE too_slow`.
- A client that reads nothing for 60 seconds while output is waiting is dropped, and so is one that reads only about 2 KB/s. So a client that both publishes and subscribes has to keep reading while it sends.
- At a shutdown a laboratory has about three seconds to take its waiting reads, since the broker exits within five. One that's too slow is reset with no `BYE`. The laboratories share that time, which is enough for about 3 GB, so if hundreds are far behind, even a fast one may not get all its reads.
- `RESUME … oldest` can be cut off at once during a very fast run.
- After a restart, or once a sample has been removed, its numbers start again from 1. Resuming from an old one could skip reads without a word, so resume from 0 then.
- Exchanging two samples' tags takes three `RETAG`s, by way of a spare pair, and leaves some reads unknown meanwhile.

## The protocol
Everything is a line of text over TCP, and any client may send any of these.

| Send | What happens |
|-|-|
| `READ id letters scores` | It publishes a read. The letters are A, C, G, T or N, and each has a score of one printable character, as in FASTQ. It gets no reply. |
| `SUBSCRIBE sample first second errors` | It subscribes this connection, and registers the sample if it's new. `errors` is how many letters of each tag may be wrong, from 0 to 3. |
| `RESUME sample first second errors after` | It subscribes in the same way, but first sends the reads that are numbered above `after`. |
| `UNSUBSCRIBE sample` | It stops that sample's reads, as closing the connection does. The sample stays registered. |
| `RETAG sample first second` | It gives a registered sample those tags in place of its old ones. |
| `REMOVE sample` | It frees the name and tags of a sample that has no subscribers. |
| `STATS` | It counts the reads. An unassigned one is `unknown` (its tags match no sample), `short` (it has no letters between its tags) or `malformed`. |
| `SAMPLES` | It replies `OK n`, and then n lines of `SAMPLE name first second errors=… reads=… subscribers=…`. |
| `UNKNOWN [n]` | It replies `OK n`, and then the commonest unknown pairs of tags. It lists up to 20, or up to n, which may be from 1 to 10,000. |

A subscriber is sent `READ sample id first_errors second_errors letters scores` for each read that's within the errors it allowed. The sample itself keeps the most errors that anyone was granted, even after they've left, until it's removed. That decides which reads count as assigned, and which other tags are too near.

Any line whose first word is `READ` counts as a read, but it's well formed only with single spaces and nothing before `READ`. A line that has only spaces, tabs and carriage returns is skipped, and any other that isn't a command ends the connection. Silence never does. When the broker ends a connection, it sends `BYE` and one of `too_slow`, `not_a_command`, `too_long`, `full` and `shutdown`, if the client is still reading.

A refused command changes nothing, and gets `ERR` and one of these reasons:
- `confusable other first second` means that a read with those tags would match both your sample and `other`. Two samples need one tag that differs in more letters than their errors added together.
- `other_tags first second` means that the name is registered with those tags.
- A badly written command gets `bad_arguments`, `bad_name`, `bad_tags`, `bad_errors`, `bad_number` or `bad_limit`.
- The rest are `tag_length n`, `too_many_samples`, `not_subscribed`, `no_such_sample`, `has_subscribers`, and those for resuming.

### Resuming
Each sample's assigned reads are numbered from 1. With `--keep-bytes N`, a read is kept while it and all later assigned reads, of any sample, come to N bytes at most. Each counts as the line that a subscriber is sent, with its newline.

In `RESUME`, `after` is the last number that you have, or 0, or `oldest` for the lowest that would be accepted. You're sent the later reads that are within your errors, then `OK after=A through=T`, and then live reads. Each has its number as one more word, so begin with `RESUME … 0` to have a number if you drop. If a read that you're owed stops being kept before it's sent, your stream ends there with `BYE too_slow`.

Following on from the example, this misses two reads, and gets them on a new connection:

    cat >&3 <<'END'
    UNSUBSCRIBE oak
    READ r3 ACGTACGAGATTACATTGGCCAC IIIIIIIIABCDEFGIIIIIIII
    READ r4 ACGTACGAGATTACATTGGCCAC IIIIIIIIABCDEFGIIIIIIII
    STATS
    END
    head -n 2 <&3 >/dev/null
    exec 3<>/dev/tcp/127.0.0.1/7000
    echo 'RESUME oak ACGTACGA TTGGCCAC 1 1' >&3
    head -n 3 <&3

That prints:

    READ oak r3 0 0 GATTACA ABCDEFG 2
    READ oak r4 0 0 GATTACA ABCDEFG 3
    OK after=1 through=3

`RESUME` is refused as `SUBSCRIBE` would be, and also with `already_subscribed` if this connection subscribes to the sample. It gets `ahead T` if `after` is above the newest number, T. It gets `gone G` if any read above `after` is no longer kept, whatever its errors, and G is the lowest number that would be accepted.

### Unknown tags, and correcting them
`UNKNOWN` lists each pair as `UNKNOWN first second reads=… at_most=… hint`, and its true count is between those two numbers. The broker counts 10,000 pairs at a time, which always include any that makes up more than one in 10,000 of the unknown reads. The asker's later lines wait for the list, which can take seconds, so don't ask on the machine's connection.

| Hint | The tags look like |
|-|-|
| `first_reversed S`, `second_reversed S`, `both_reversed S` | sample S's, written backward |
| `first_reverse_complement S`, `second_reverse_complement S`, `both_reverse_complement S` | S's, backward and with A exchanged for T, and C for G |
| `swapped S` | S's, in each other's places |
| `read_backward S`, `other_strand S` | S's, if the whole read were reversed, or reverse complemented |
| `mispaired S T` | S's first tag and T's second |
| `registered_late S` | S's, but the reads came before S was registered or retagged to match them |
| `unexplained` | none of those |

A hint is only a guess, so check it against the sample sheet. If the sheet is wrong, give `RETAG` the commonest pair that has that hint. Following on again:

    cat >&3 <<'END'
    RETAG oak ACGTACGA GTGGCCAA
    READ r5 ACGTACGAGATTACAGTGGCCAA IIIIIIIIABCDEFGIIIIIIII
    UNKNOWN
    END
    head -n 4 <&3

That prints:

    OK
    READ oak r5 0 0 GATTACA ABCDEFG 4
    OK 1
    UNKNOWN ACGTACGA GTGGCCAA reads=1 at_most=1 registered_late oak

Later reads are sorted by the new tags, and the old ones are free. Earlier reads aren't sorted again, and pairs that have been put right stay in `UNKNOWN`, so ask for a longer list to see past them. Subscribers carry on with no notice, but `SUBSCRIBE` and `RESUME` need the new tags from then on.

### Limits
A run has up to 10,000 samples. A line has up to 1 MiB, a read's id 256 characters, and a sample's name 64. One core sorts about 200,000 reads a second among 384 samples.

The broker takes one connection for each 60 MiB of memory, and any more get `BYE full`. It goes by the machine's memory unless you set a limit, as in `STET_MEMORY=8G`. It first sets aside five times `--keep-bytes`. A value above 0 that leaves room for fewer than two connections is a bad option.

When many clients resume, ask for lists or send long bursts of subscriptions at once, they take turns, so that nobody else waits over a third of a second. Laboratories that are behind, but not cut off, don't take turns, since waiting could get them cut off. So hundreds of those that start reading together can hold up the others for about half a second.

## What's proved
These rules are proved for parsing a read, for each change to the broker's state, and for sending. The code that joins those parts is only tested.

**Samples**
- Whatever a read's tags are, they match at most one registered sample.
- A `SUBSCRIBE` or `RETAG` is accepted exactly when no possible read could match both its tags and another sample, and the rules on names, tag length and room are met. A `REMOVE` is accepted exactly when the sample is registered and has no subscribers.
- None of those changes anything if it's refused, or touches another sample or another laboratory's subscriptions.
- Only `RETAG` changes a sample's tags, and it changes no subscription, count, or waiting or kept read.
- Ending some laboratories' subscriptions touches no other's subscriptions or waiting reads. That they're just the ones who left is only tested.

**Reads**
- A line within the limit on length is taken for a read exactly when its first word is `READ`, and is parsed exactly when it's well formed. Neither a read nor a blank line is ever taken for a command.
- Each read is handed on once to be counted, before the next line, unless the connection ends there. It's first checked that the broker isn't shutting down.
- A well-formed read with letters between its tags is assigned exactly when its tags match a sample, and counts toward that sample alone. Assigned and unassigned reads add up exactly to those received.
- A subscriber's line has exactly the letters between the tags, each with its own score. Nothing in a read can make it two lines.

**Delivery and resuming**
- A read is offered once to each laboratory that subscribes to its sample and allows that many errors, and to no other. One that's still catching up gets it in its replay instead.
- A laboratory's waiting reads leave for its own socket with no gap, repeat or change of order. Once one hasn't fitted within the limit on falling behind, no later one is taken.
- Which reads are kept, when a `RESUME` is accepted, and the numbers in `ahead` and `gone` are as described above.
- A replay is sent in stretches. Each has exactly the next reads that the laboratory is owed, with the lines that it would have had live, and fails exactly when one that's still owed is no longer kept. Live reads start only once a stretch reaches the newest number. Replaying changes no count.

**Unknown tags**
- A listed pair's true count is between `reads` and `at_most`.
- Every pair that makes up more than one in 10,000 of the unknown reads is in the list that's made for `UNKNOWN 10000`.

The proofs trust Stet's `shared_state` to commit each change whole and one at a time, and its listener to carry bytes faithfully. They rule out a panic only in parsing a read and looking up its sample, and not at a memory limit. A few things that only a bug could break are checked at run time instead, such as that the table of unknown pairs gives as many pairs as it holds, which the last rule relies on. A panic ends that connection, and drops the change that it was making.

## What's only tested
No proof follows a read all the way from the machine to a laboratory. These are only tested:
- Each line causes the right change to the state, and all that's taken from the state reaches the connection.
- Options and commands are parsed rightly, and replies and goodbyes have the right words, numbers and order.
- The hints are right, a list describes one moment, and a shorter list is the top of a longer one.
- A laboratory is woken and sent all that's waiting, even at a shutdown, and a replay comes to an end.
- Blank lines, badly written reads and silence don't end a connection, and a browser's request does.
- Slow laboratories and crowds hold nobody up, a client that leaves is cleaned up after, and kept reads fit in memory.

`stet prove` checks the proofs, and `stet test --scripts` runs the tests. Those in src/scenes/ run the whole broker on a simulated network, race clients against each other, and compare it with a plain model. The scripts in test/ put long runs, the largest sizes and hundreds of clients through the built program. The ones with crowds need a machine with 24 GiB, and skip themselves on a smaller one. slow/crowd_stops_reading.stet takes over a minute, so it's run by hand.
