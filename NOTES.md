# Notes

## Open questions about the spec
- Should a shutdown take longer when hundreds of laboratories are all far behind, and all reading? They share the three seconds, in which the broker sends about 3 GB. With 251 that each had 40,000 long reads waiting, one got about 35,000. Sending them all would break the limit of 5 s on exiting once there's enough, so that limit is kept, and rule 14 has this exception.
- Should laboratories that are behind, but not yet cut off, take turns too? When 370 that each had 40,000 long reads waiting all began to read, the machine waited 0.5 s, against rule 6. Making them wait instead would cut off some that keep up today, so they don't.

## Rules that must always hold
1. A read belongs to at most one sample, so I never get another sample's read.
2. My subscription is refused for its tags if some read could match both it and another sample, and only then. A refusal changes nothing.
3. While I'm subscribed, I get every read of my sample that's within the errors I allowed, once and in order. If I can't keep up, my stream ends. It never has a gap.
4. Assigned and unassigned reads add up exactly to those received.
5. Trimming removes the two tags and nothing else, and every remaining letter keeps its own score.
6. A slow laboratory never holds up the machine or another laboratory.
7. Every common unknown pair of tags is in the reply to `UNKNOWN 10000`, without exception, and its count is never overstated. Common means more than one in 10,000 of the unknown reads.
8. Neither a pause nor a blank line ever costs the machine a read. The limit on a line's length applies to a blank one too.
9. However often I drop and resume from my last number, I get each of my sample's reads within my errors exactly once and in order, or I'm refused. There's never a silent gap or repeat. The one exception is that old numbers mean nothing after a removal or a restart.
10. A replayed read is exactly what I'd have been sent live, and never another sample's.
11. Keeping reads never runs the broker out of memory.
12. Correcting my sample's tags never ends my subscription, and never loses, repeats, renumbers or alters a read that was already assigned.
13. Every read published after a `RETAG`'s `OK` is sorted by the new tags.
14. At a shutdown, other clients' subscriptions never cost me my waiting reads. The time that's spent sending them their own reads can, as above.
15. Other clients' leaving, resuming or asking for a list never holds me up for over a third of a second, even if I've only just connected. If I ask for the same thing as a crowd, I may wait for my own reply, but I get one.
16. A badly written read never costs the machine its other reads.

## Other rules
- The first tag is a read's first letters, and the second is its last. All tags in a run have one length.
- Errors are allowed for each tag, and not for the pair. An error is a wrong letter or an N. A missing or extra letter isn't looked for.
- Scores don't affect matching. They're only carried along with their letters.
- A sample outlives its subscribers, so its tags stay reserved until someone removes it or retags it.
- Only `RETAG` changes a registered sample's tags. The new ones are kept apart from the other samples' by the sample's own errors, even if no subscriber allows that many now. They may be as near its old ones as you like.
- A sample allows the most errors that any subscription to it has been granted, until it's removed. That decides which reads count as assigned, and which other samples and retags are refused.
- Subscribing to a sample again on the same connection replaces that connection's errors. It still gets each read once.
- A read that matches a sample is assigned even if no subscriber is there to take it. It's numbered and kept like any other.
- A read is kept while it and all later assigned reads, of any sample, come to `--keep-bytes` at most. So one that's larger than that leaves nothing kept.
- A laboratory that's catching up is cut off only for losing a read that it's owed, and not for one that has more errors than it allows. `ERR gone` counts both kinds.
- Replaying changes no count.
- A command that waits in line is carried out when its turn comes. So a `RESUME` goes by what's kept then, and a list describes that moment. The machine isn't slowed to let a crowd catch up, so one that waits can lose reads that it's owed, and be refused or cut off.
- `--keep-bytes 0` is never a bad option, even where there's memory for only one connection.
- Removing a sample forgets its own count, but its reads stay in the totals. They're never replayed, though they go on counting toward `--keep-bytes`.
- A `READ` line that's too long counts as malformed, and the connection carries on, unless it begins with about 1 MiB of blanks. A last line with no newline isn't received at all.
- Reads with the same id are separate reads.
- Names and ids are printable ASCII with no spaces. Commands and letters are upper case, and a sample's tags have no N.
- A line that's empty, or has only spaces, tabs and carriage returns, is skipped. It gets no reply, and counts nowhere. Any other line that isn't a command ends the connection. So does any line over 1 MiB that isn't a `READ`, even a blank one. If a connection's first line is an HTTP request and not a `READ`, it's closed with no `BYE`.
- Silence never ends a connection, before, within or after its first line. A full broker turns the newcomer away, however long the others have been silent. A client that reads nothing for 60 seconds while output is waiting is dropped.
- There's no sign-in. Anyone who can connect may publish, subscribe to or retag any sample, or remove one that has no subscribers.
- The machine has no port or reserved place of its own, so laboratories can take every place before it connects.
- A client that both publishes and subscribes has to keep reading. Otherwise, after a few megabytes, each side waits for the other, and it's dropped a minute later.
- A connection's place is free as soon as it ends. Its subscriptions end a moment later, and within 30 seconds however many leave.
- Closing just the sending side of a connection ends it, so a laboratory has to keep both sides open.
- Once a shutdown begins, no more reads are taken or counted, and a machine's next one gets `BYE shutdown`. It doesn't wait for a silent client, even one that's partway through a line. A laboratory has about three seconds to take the reads that were waiting for it, and the broker exits within five.
- Nothing is saved. A restart forgets the samples, the counts and the kept reads.
- `SAMPLES` lists samples in the order they were registered. `UNKNOWN` breaks ties alphabetically.
- A list's counts and hints all describe one moment. The asker's own later lines wait for it.
- A shutdown abandons a list of over 50 pairs that isn't ready. The asker gets its waiting reads, and then `BYE shutdown`.
- Hints go by the samples that are registered at the list's moment, with the tags that they have then, and allow each sample's own errors. The one that needs the fewest wrong letters is given. A tie goes to a reversal before a mispairing, and a tag that several samples share is put down to the earliest. Reversals tie in the order of the table in src/hints.stet, which has complements first.
