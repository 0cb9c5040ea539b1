# Notes

## Rules that must always hold
1. A read belongs to at most one sample, so I never get another sample's read, whether it's live or replayed.
2. My subscription is refused for its tags if some read could match both it and another sample, and only then. A refusal changes nothing.
3. I get every read of my sample that's within the errors I allowed, once and in order, and never with a silent gap. If I can't keep up, my stream ends. However often I drop and resume from my last number, I get the rest just as I'd have been sent them live, or I'm refused. The one exception is that old numbers mean nothing after a removal or a restart.
4. Assigned and unassigned reads add up exactly to those received.
5. Trimming removes the two tags and nothing else, and every remaining letter keeps its own score.
6. A slow laboratory never holds up the machine or another laboratory. Other clients' leaving, resuming or asking for a list never holds me up for over a third of a second, even if I've only just connected. If I ask for the same thing as a crowd, I may wait for my own reply, but I get one. The one exception is that laboratories that are behind, but not cut off, don't take turns, since waiting could get them cut off. So hundreds of them that start reading together can hold up the others for about half a second.
7. Every common unknown pair of tags is in the reply to `UNKNOWN 10000`, without exception, and its count is never overstated. Common means more than one in 10,000 of the unknown reads.
8. A pause, a blank line or a badly written read never costs the machine its other reads. The limit on a line's length applies to a blank one too.
9. Keeping reads never runs the broker out of memory.
10. Every read published after a `RETAG`'s `OK` is sorted by the new tags. The correction never ends my subscription, and never loses, repeats, renumbers or alters a read that was already assigned.
11. At a shutdown I have about three seconds to take my waiting reads, and the broker exits within five. Other clients' subscriptions never cost me those reads. The one exception is that laboratories share the three seconds, which are enough for about 3 GB. So if hundreds are all far behind, and all reading, I may not get all of mine.

## Other rules
- An error is a wrong letter or an N. A missing or extra letter isn't looked for, and scores don't affect matching.
- Names and ids are printable ASCII with no spaces. Commands and letters are upper case, and a sample's tags have no N.
- Reads with the same id are separate reads.
- A read that matches a sample is assigned even if no subscriber is there to take it. It's numbered and kept like any other.
- Subscribing to a sample again on the same connection replaces that connection's errors. It still gets each read once.
- A sample's new tags are kept apart from the other samples' by its own errors, but may be as near its old ones as you like. Giving it the tags that it has is `OK`. It keeps its errors, its numbering and its place in `SAMPLES`.
- `RETAG` is refused for the first of these that applies: a badly written argument, `no_such_sample`, `tag_length` and `confusable`.
- Removing a sample forgets its own count, but its reads stay in the totals. They're never replayed, though they go on counting toward `--keep-bytes`.
- `RESUME` is refused for the first of these that applies: a badly written argument, the other refusals of `SUBSCRIBE`, `already_subscribed`, `ahead` and `gone`. An `after` that's neither `oldest` nor 1 to 18 digits is `bad_number`.
- A laboratory that has resumed gets numbers until it unsubscribes, even if it subscribes again.
- A laboratory that's catching up counts as a subscriber. Its later lines wait, but its other samples' reads keep coming. The reads that it's owed don't count toward the limit on falling behind.
- A reply comes after the reads that were published before its command, and before the rest. But `RESUME` replies once it has caught up, and if 50,000 reads or 8 MiB pile up while a long `UNKNOWN` list is being made, they're sent ahead of it.
- A client that waits for its turn goes on getting its reads, and its command counts as made when its turn comes. So a list's counts and hints all describe that moment, and a `RESUME` goes by what's kept then. The machine isn't slowed to let a crowd catch up, so one that waits can be refused or cut off.
- Long bursts of `UNSUBSCRIBE` take turns too, and so do laboratories that have been cut off, at their last reads.
- A `READ` line over 1 MiB counts as malformed, and the connection carries on, unless it begins with about 1 MiB of blanks. Any other line that long ends the connection.
- If a connection's first line is an HTTP request and not a `READ`, it's closed with no `BYE`.
- A full broker turns the newcomer away, however long the others have been silent.
- A connection's place is free as soon as it ends. Its subscriptions end within 30 seconds, however many leave.
- Once a shutdown begins, no more reads are taken or counted, and a machine's next one gets `BYE shutdown`. It doesn't wait for a silent client, even one that's partway through a line.
- A shutdown abandons a replay, or a list of over 50 pairs that isn't ready. The client gets its waiting reads, and then `BYE shutdown`, with no `OK`.
- `SAMPLES` lists samples in the order they were registered. `UNKNOWN` breaks ties alphabetically.
- Hints go by the samples that are registered at the list's moment, with the tags that they have then, and allow each sample's own errors. The one that needs the fewest wrong letters is given. A tie goes to a reversal before a mispairing, and a tag that several samples share is put down to the earliest. Reversals tie in the order of the table in src/hints.stet, which has complements first.
