# Sequencer reads by barcode

A broker that sorts a sequencer's live output among laboratories. Each read begins with one tag and ends with another, and the pair says which sample it's from. The broker finds the sample in spite of a few wrong letters, trims the tags, and copies the read to that sample's subscribers. It refuses a subscription whose tags could be confused with another sample's. A laboratory that drops can resume where it left off, and a sample's tags can be corrected during a run.

    stet build
    tmp/main --listen 127.0.0.1:7000 --tag-length 8 --keep-bytes 100000000

Tags have 4 to 32 letters, and 8 by default. `--keep-bytes` is how much of the latest reads to keep in memory for resuming, and is 0 by default. Nothing is saved. There's no sign-in, so listen only where you trust everyone who can connect.

Connect the machine first, before the laboratories. It has no port or reserved place of its own, so a full broker would turn it away.

## Try it
In bash, with the broker running:

    exec 3<>/dev/tcp/127.0.0.1/7000
    cat >&3 <<'END'
    SUBSCRIBE oak ACGTACGA TTGGCCAC 1
    SUBSCRIBE elm ACGTACCT TTGGCCAC 1
    READ r1 ACGTACGNGATTACATTGGCCAC IIIIIII#ABCDEFGIIIIIIII
    READ r2 ACGTACGAGATTACAGTGGCCAA IIIIIIIIABCDEFGIIIIIIII
    STATS
    UNKNOWN
    END
    head -n 6 <&3

That prints:

    OK
    ERR confusable oak ACGTACGT TTGGCCAC
    READ oak r1 1 0 GATTACA ABCDEFG
    OK received=2 assigned=1 unassigned=1 unknown=1 short=0 malformed=0
    OK 1
    UNKNOWN ACGTACGA GTGGCCAA reads=1 at_most=1 second_reverse_complement oak

## The protocol
Everything is a line of text, over TCP. Any client may send any of these. A line that's empty, or has only spaces, tabs and carriage returns, is skipped. Any line whose first word is `READ` counts as a read, where those three part the words. It's well formed only with single spaces and nothing before `READ`.

| Send | What happens |
|-|-|
| `READ id letters scores` | Publishes a read. The letters are A, C, G, T or N, and each has a score, which is one printable character as in FASTQ. It never gets a reply, so send `STATS` to confirm that your reads were taken. |
| `SUBSCRIBE sample first second errors` | Subscribes this connection, and registers the sample if it's new. `errors` is how many letters of each tag may be wrong, from 0 to 3. |
| `RESUME sample first second errors after` | Subscribes in the same way, but first sends the reads numbered above `after`. See [Resuming](#resuming). |
| `UNSUBSCRIBE sample` | Stops that sample's reads. So does closing the connection, whose subscriptions end a moment later. The sample stays registered. |
| `RETAG sample first second` | Gives a registered sample those tags in place of its old ones. See [Correcting a sample's tags](#correcting-a-samples-tags). |
| `REMOVE sample` | Frees the name and tags of a sample that has no subscribers. |
| `STATS` | Counts the reads. An unassigned one is `unknown` (its tags match no sample), `short` (it has no letters between its tags) or `malformed`. |
| `SAMPLES` | Replies `OK n`, and then n lines of `SAMPLE name first second errors=… reads=… subscribers=…`. |
| `UNKNOWN [n]` | Replies `OK n`, and then the commonest unknown pairs as `UNKNOWN first second reads=… at_most=… hint`. It lists up to 20, or up to n, which may be from 1 to 10,000. `UNKNOWN 10000` lists every pair that the broker keeps. |

A subscriber is sent `READ sample id first_errors second_errors letters scores` for each read that's within the errors it allowed. A reply comes after the reads that were published before its command, and before the rest. There are two exceptions. `RESUME` replies once it has caught up. And with a long `UNKNOWN` list, if 50,000 reads or 8 MiB pile up for the asker while it's being made, they're sent ahead of it. A client that both publishes and subscribes has to keep reading while it sends.

When many clients resume or ask for the same kind of list at once, they wait in line, so that nobody else is held up for over a third of a second. So do those that send `SUBSCRIBE` or `UNSUBSCRIBE` in long bursts. A client in line goes on getting its reads, and its command counts as made when its turn comes. Laboratories that have been cut off also take turns at their last reads.

A refused command gets `ERR` and a reason, and changes nothing:
- `confusable other first second`: a read with those tags would match both your sample and `other`. To be told apart, two samples need one tag that differs in more letters than their errors added together.
- `other_tags first second`: the name is registered with those tags.
- `already_subscribed`, `ahead T` and `gone G`, which are for `RESUME`.
- `tag_length n`, `too_many_samples`, `not_subscribed`, `no_such_sample` and `has_subscribers`.
- `bad_arguments`, `bad_name`, `bad_tags`, `bad_errors`, `bad_number` and `bad_limit`.

When the broker ends a connection, it sends `BYE` and one of `too_slow`, `not_a_command`, `too_long`, `full` and `shutdown`, if the client is still reading. Silence never ends a connection, but a client that reads nothing for 60 seconds while output is waiting is dropped.

### Resuming
Each sample's assigned reads are numbered from 1, so the newest has the number that `SAMPLES` gives as `reads=`. With `--keep-bytes N`, a read is kept while it and all later assigned reads, of any sample, come to N bytes at most. Each counts as the line that `SUBSCRIBE` would deliver, with its newline.

In `RESUME`, `after` is the last number that you have, or 0, or `oldest` for the lowest that would be accepted. You're sent the later reads that are within your errors, including those that arrive meanwhile, then `OK after=A through=T`, and then live reads. Each has its number as one more word, until you unsubscribe. A later `SUBSCRIBE` only changes the errors. So begin with `RESUME … 0`, to have a number if you drop.

Following on from the example above, this misses two reads, and gets them on a new connection:

    cat >&3 <<'END'
    UNSUBSCRIBE oak
    READ r3 ACGTACGAGATTACATTGGCCAC IIIIIIIIABCDEFGIIIIIIII
    READ r4 ACGTACGAGATTACATTGGCCAC IIIIIIIIABCDEFGIIIIIIII
    STATS
    END
    head -n 2 <&3 >/dev/null
    exec 3<>/dev/tcp/127.0.0.1/7000
    echo 'RESUME oak ACGTACGA TTGGCCAC 1 1' >&3
    head -n 3 <&3

That prints:

    READ oak r3 0 0 GATTACA ABCDEFG 2
    READ oak r4 0 0 GATTACA ABCDEFG 3
    OK after=1 through=3

**After a restart, or once a sample has been removed, its old numbers mean nothing.** It starts again from 1, and the broker can't tell an old number from a new one, so resuming from one could skip reads without a word. Resume from 0 then. A removed sample's reads are never replayed, though they still count toward N.

A refusal sends no reads. The first of these that applies is given:
1. A badly written argument. `bad_number` means that `after` is neither `oldest` nor 1 to 18 digits.
2. The other refusals of `SUBSCRIBE`.
3. `already_subscribed`, if this connection subscribes to the sample.
4. `ahead T`, if `after` is above the newest number, T.
5. `gone G`, if any read above `after` is no longer kept, whatever its errors. G is the lowest number that would be accepted.

While you catch up you count as a subscriber. Your later lines wait, but your other samples' reads keep coming. The reads that you're owed don't count toward the limit on falling behind, but if one stops being kept before its turn, your stream ends there with `BYE too_slow`. A shutdown may end it with `BYE shutdown` and no `OK`.

### Hints about unknown tags
| Hint | The tags look like |
|-|-|
| `first_reversed S`, `second_reversed S`, `both_reversed S` | sample S's, written backward |
| `first_reverse_complement S`, `second_reverse_complement S`, `both_reverse_complement S` | S's, backward and with A exchanged for T, and C for G |
| `swapped S` | S's, in each other's places |
| `read_backward S`, `other_strand S` | S's, if the whole read were reversed, or reverse complemented |
| `mispaired S T` | S's first tag and T's second |
| `registered_late S` | S's, but the reads came before S was registered or retagged to match them |
| `unexplained` | none of those |

A list's counts and hints all describe the moment at which it was asked for. The broker keeps count of 10,000 unknown pairs at a time. A pair's true count is between `reads` and `at_most`, and any pair that makes up more than one in 10,000 of the unknown reads is among those kept.

### Correcting a sample's tags
In the first example, `UNKNOWN` listed:

    UNKNOWN ACGTACGA GTGGCCAA reads=1 at_most=1 second_reverse_complement oak

The two tags are the ones on the reads, and the hint names the sample. So if the sample sheet is wrong, give `RETAG` that name and those tags, just as they're listed. Following on from the example of resuming:

    cat >&3 <<'END'
    RETAG oak ACGTACGA GTGGCCAA
    READ r5 ACGTACGAGATTACAGTGGCCAA IIIIIIIIABCDEFGIIIIIIII
    UNKNOWN
    END
    head -n 4 <&3

That prints:

    OK
    READ oak r5 0 0 GATTACA ABCDEFG 4
    OK 1
    UNKNOWN ACGTACGA GTGGCCAA reads=1 at_most=1 registered_late oak

A hint is only a guess, so check it against the sample sheet first. If several pairs have the same hint, take the commonest, since the others probably have misread letters. `mispaired` names two samples, and doesn't say that either is wrong.

Every read that's published after the `OK` is matched, and has its errors counted, by the new tags, and the old ones are free for another sample. Earlier reads aren't sorted again, so r2 stays unknown. The sample keeps its errors, its count, its numbering, its kept reads and its place in `SAMPLES`. Giving the tags that it already has is `OK`, and changes nothing.

Its subscribers carry on, even if they're catching up, and are sent no notice. But `SUBSCRIBE` and `RESUME` need the new tags from then on. A laboratory that comes back with the old ones gets `ERR other_tags` and the new ones, and can resume with those from the same number.

The first of these refusals that applies is given:
1. `bad_arguments`, `bad_name` or `bad_tags`.
2. `no_such_sample`.
3. `tag_length n`.
4. `confusable other first second`, going by the errors that `SAMPLES` gives for each. So to exchange two samples' tags, first move one of them to a spare pair.

### Limits
A run has up to 10,000 samples. A line has up to 1 MiB, a read's id 256 characters, and a sample's name 64. A laboratory that falls 100,000 reads or 16 MiB behind gets the reads that were waiting, and then `BYE too_slow`.

The broker takes one connection for each 60 MiB of its memory limit, or of the machine's memory, so 17 in 1 GiB. Any more get `BYE full`, even if one is the machine.

`--keep-bytes N` sets aside five times N first, so the broker needs at least 5 × N + 120 MiB, which is a little over 5 GB to keep a gigabyte. An N that leaves room for fewer than two connections is a bad option. The five is for the shortest reads, which take about three times N, and some headroom. Reads of 150 letters take about 1.2 times N. To set the memory limit, use the environment variable `STET_MEMORY`, as in `STET_MEMORY=8G`.

With a gigabyte kept, replaying all of it took about a second, and paused the other clients for a few milliseconds. A `RESUME` that's owed anything looks through the kept reads from the oldest, which takes about 10 ms a gigabyte, or 250 ms if they have one letter each.

With 384 samples and reads of about 160 letters, it sorted about 200,000 reads a second on one core, in under 10 MB. With 10,000 samples, tags of 32 letters and 3 errors, it sorted 60,000, and registering them all took 15 seconds. `UNKNOWN 10000` then takes about three seconds on a second thread, and pauses the other clients for about 10 ms. The asker's own later lines wait for it, so don't ask on the machine's connection. A `RETAG` takes about 5 ms with that many samples.

When 370 clients resumed or asked for lists at once, the others waited under 0.1 s. When 250 with 9,999 samples each left together, the others waited 20 ms, and the subscriptions had ended in 0.3 s. At a shutdown the laboratories have about three seconds to take their waiting reads, which is enough for about 3 GB among them all.

## What's proved
These rules are proved one step at a time: parsing a read, each change to the broker's state, and sending. The code that joins the steps is only tested, as [Where the proofs stop](#where-the-proofs-stop) explains.

**Samples**
- Whatever a read's tags are, they match at most one registered sample.
- A `SUBSCRIBE` with tags of the right length is accepted exactly when no possible read could match both it and another sample, its name isn't taken by other tags, and there's room.
- A `REMOVE` is accepted exactly when the sample is registered and has no subscribers.
- A `RETAG` is accepted exactly when the sample is registered, the tags have the right length, and no possible read could match both them and another sample.
- None of those changes anything if it's refused, or touches another sample or another laboratory's subscriptions.
- After a `RETAG`, reads are matched and have their errors counted by the new tags. The sample keeps its errors and its place, and no subscription, replay, count, or waiting or kept read changes. Giving the same tags changes nothing.
- Only `RETAG` changes a registered sample's tags.
- Ending a group of laboratories' subscriptions, and forgetting them, touches no other laboratory's subscriptions or waiting reads. That the group has just those who left is only tested.
- A subscriber's sample is always registered, and allows at least the errors that the subscriber was granted.

**Reads**
- A `READ` line within the limit on length is parsed exactly when it's well formed, and gives the id, letters and scores that were written.
- A line within that limit is taken for a read exactly when its first word is `READ`, and such a line is never taken for a command.
- A connection hands on each line that it takes for a read once to be counted, before its next line, unless it ends there. It first checks that the broker isn't shutting down.
- A blank line is never taken for a command, or refused for not being one.
- A well-formed read with letters between its tags is counted as assigned exactly when its tags match a registered sample.
- Assigned and unassigned reads add up exactly to those received, and a sample's own count is of just the reads that matched it.
- The line that's made for subscribers has exactly the sample's name, the read's id, each tag's errors, the letters between the tags, and the scores from those same places. Nothing in a read can make it two lines.

**Delivery**

Each laboratory has an outbox, where its reads wait to be sent.
- A read is offered once to the outbox of each laboratory that subscribes to its sample and allows that many errors, and to no other. One that resumed gets it with its number, and one that's still catching up gets it in its replay instead. Nothing else adds to an outbox.
- The read goes at the end, unless the outbox would then pass 100,000 reads or 16 MiB. After that the outbox takes no more. Reads leave from the front, so what leaves has no gap, repeat or change of order.
- A connection takes only from its own outbox. It passes each batch of reads that it's given whole to its socket before it asks for the next.

**Resuming**

A replay sends the reads that a laboratory missed, in steps.
- An assigned read gets its sample's next number. It's recorded for that sample alone, with the same line and errors as when it's sent live. A removed sample's record starts again empty.
- A `RESUME` is accepted exactly when `SUBSCRIBE` would be, the connection doesn't already subscribe to the sample, `after` isn't above the newest number, and every later read is still kept. A refusal changes nothing.
- Which reads are kept, what `oldest` means, and the numbers in `ahead` and `gone` are as [Resuming](#resuming) describes.
- Each step gives exactly the sample's reads that are within the laboratory's errors, from where the last step ended, in order and with their numbers. It fails exactly when one that's still owed is no longer kept.
- Live reads start only with a step that reaches the newest number, so none is missed or repeated between the two. Two steps or replays that meet at a number add up to just what one would have sent.
- A connection passes each step that it's given whole to its socket before it asks for the next, or makes the `OK`.
- Replaying changes no count.

**Unknown tags**

A pair's true count is how many reads had it while it matched no sample. It's common if that's more than one in 10,000 of the unknown reads.
- For each pair that's listed, the true count is between `reads` and `at_most`.
- Every common pair is in the list that's made for `UNKNOWN 10000`.
- In the broker's ranking of pairs, `reads` is short by less than one in 10,000 of the unknown reads, and the highest comes first. That each list is the top of that ranking is only tested.

### Where the proofs stop
They don't follow a read all the way from the machine to a laboratory. It's only tested that:
- each line that a connection hands on causes the right change to the state, just once
- each batch or step that's taken from the state is given to the connection
- the state is set up with the `--tag-length` and `--keep-bytes` that you gave
- a reply is worded from the right numbers, and a list has all its lines

The proofs take it on trust that Stet's `shared_state` commits each change whole and one at a time, and that its listener reads and sends bytes faithfully. They rule out a panic only in parsing a read and looking up its sample, and never one at a memory limit. A panic ends that connection, and drops the change that it was making.

## What's checked at run time
A laboratory has to be connected when it subscribes, has to have no subscriptions left when it's forgotten, and can't take more reads than are waiting. The table of unknown pairs has to give as many pairs as it holds, which the proof about `UNKNOWN 10000` relies on. A replay has to belong to a laboratory that's catching up, and the kept read or page that's looked up has to be there. Only a bug could break those, and it would panic.

## What's only tested
- Parsing commands, wording goodbyes, and the joins that are listed under [Where the proofs stop](#where-the-proofs-stop).
- That a connection carries on after a blank line or a badly written read, that a browser's request is turned away, and that a shutdown can't begin between the check for one and the counting of a read.
- That a laboratory is woken and sent all that's waiting, that replies come in order among its reads, and that its stream ends once it's cut off.
- Which refusal `RESUME` gives when several apply, that a replay comes to an end and holds nobody up, that live reads are sent after it, and that other samples' reads and a shutdown get through during one.
- Which refusal `RETAG` gives when several apply, that its `OK` is sent only once the tags have changed, and that the index forgets the old ones.
- The memory that kept reads take, and the connections that are left.
- That a list describes one moment, holds nobody else up, and lets the asker's reads past when they pile up.
- That a crowd that leaves, resumes or asks for lists holds up neither those who are connected nor newcomers, that each in line gets its reads and its reply, and that a crowd's subscriptions cost nobody their reads at a shutdown.
- That a slow laboratory holds nobody up, and that the index leaves only a few samples to compare.
- The hints, the order of ties in `UNKNOWN` and that it lists no pair twice, and the order and subscriber counts in `SAMPLES`.
- That a silent client keeps its connection, even when the broker is full, and doesn't delay a shutdown.
- Long lines, dropping a client that doesn't read, cleaning up after a connection, and sending the waiting reads at a shutdown.

A test compares the whole broker with a plain model, over random subscriptions, resumes, retags and good, short and malformed reads, including `UNKNOWN` and its hints. Others have clients act at the same time. The scripts in test/ put a noisy run and the largest sizes through the built program, overflow its table of unknown pairs, ask for the longest list during a run, retag a sample to and fro during one, fill it with connections and with kept reads, and resume in runs of a million reads and with a gigabyte kept. Others have hundreds of clients leave, resume or ask for lists at once, during a run and at a shutdown. Those need a machine with 24 GiB, and are skipped on a smaller one. slow/crowd_stops_reading.stet takes over a minute, so it's run by hand.
