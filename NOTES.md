# Notes

## Open questions about the spec
- **Where are the tags?** The spec says that they're trimmed, so they're taken to be part of the read: the first tag is its first letters, and the second is its last. All tags in a run have one length.
- **Is the allowed number of errors for each tag, or for the pair?** It's for each tag, as is usual in sequencing. An error is a wrong letter or an N. A missing or extra letter isn't looked for.
- **Do scores affect matching?** No. They're only carried along with their letters.
- **Does a sample outlive its subscribers?** Yes. It's still in the machine, so its tags stay reserved until someone removes it.
- **Who may do what?** The spec has no sign-in, so anyone who can connect may publish, subscribe to any sample, or remove one that has no subscribers.
- **When is an unknown pair common?** When it's more than one in 10,000 of the unknown reads. It's then always counted, but `UNKNOWN` shows only the 1,000 commonest at most. So if a plate of 1,536 samples is reversed, 536 of them can't be seen. It could list all 10,000, at ten times the cost.
- **May one subscriber loosen a sample for good?** It may. If one asks for 3 errors and leaves, nearby tags are refused until the sample is removed. The errors could instead fall back when it leaves.
- **Should the machine be protected from losing its connection?** It isn't. It's dropped for a blank line, or if it connects a minute before its first read, and laboratories can take every place. If it never listens, it may not notice at once. It could instead have a port of its own, with looser rules.
- **May a client publish a large file before it reads its own subscriptions?** No. After a few megabytes each side waits for the other, and it's dropped a minute later. The broker could instead go on taking its reads until its outbox is full.
- **Is anything kept?** The output is live, so nothing is saved or replayed. A restart forgets the samples and the counts.

## Rules that must always hold
1. A read belongs to at most one sample, so I never get another sample's read.
2. My subscription is refused for its tags if some read could match both it and another sample, and only then. A refusal changes nothing.
3. While I'm subscribed, I get every read of my sample that's within the errors I allowed, once and in order. If I can't keep up, my stream ends. It never has a gap.
4. Assigned and unassigned reads add up exactly to those received.
5. Trimming removes the two tags and nothing else, and every remaining letter keeps its own score.
6. A slow laboratory never holds up the machine or another laboratory.
7. A common unknown pair of tags is never missed, and its count is never overstated.

## Other rules
- A sample allows the most errors that any subscription to it has been granted, until it's removed. That decides which reads count as assigned, and which other samples are refused.
- Subscribing to a sample again on the same connection replaces that connection's errors. It still gets each read once.
- A read that matches a sample is assigned even if no subscriber is there to take it. It isn't kept.
- Removing a sample forgets its own count, but its reads stay in the totals.
- A `READ` line that's too long counts as malformed, and the connection carries on. A last line with no newline isn't received at all.
- Reads with the same id are separate reads.
- Names and ids are printable ASCII with no spaces. Commands and letters are upper case, and a sample's tags have no N.
- A line that isn't a command, even a blank one, ends the connection.
- A connection that's silent for 60 seconds before it has finished its first line is dropped. After that line it may be silent for as long as it likes. One that reads nothing for 60 seconds while output is waiting is dropped.
- Closing just the sending side of a connection ends it, so a laboratory has to keep both sides open.
- Once a shutdown begins, no more reads are taken or counted, and a machine's next one gets `BYE shutdown`. A laboratory has about three seconds to take the reads that were waiting for it.
- `SAMPLES` lists samples in the order they were registered. `UNKNOWN` breaks ties alphabetically.
- Hints go by the samples that are registered now, and allow each sample's own errors. The one that needs the fewest wrong letters is given. A tie goes to a reversal before a mispairing, and a tag that several samples share is put down to the earliest. Reversals tie in the order of the table in src/hints.stet, which has complements first.
