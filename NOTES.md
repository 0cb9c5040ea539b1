# Notes

## Open questions about the spec
- **Where are the tags?** The spec says that they're trimmed, so they're taken to be part of the read: the first tag is its first letters, and the second is its last. All tags in a run have one length.
- **Is the allowed number of errors for each tag, or for the pair?** It's for each tag, as is usual in sequencing. An error is a wrong letter or an N. A missing or extra letter isn't looked for.
- **Do scores affect matching?** No. They're only carried along with their letters.
- **Does a sample outlive its subscribers?** Yes. It's still in the machine, so its tags stay reserved until someone removes it.
- **Who may do what?** The spec has no sign-in, so anyone who can connect may publish, subscribe to any sample, or remove one that has no subscribers.
- **Is anything kept?** The output is live, so nothing is saved or replayed. A restart forgets the samples and the counts.

## Rules that must always hold
1. A read belongs to at most one sample, so I never get another sample's read.
2. My subscription is refused for its tags if some read could match both it and another sample, and only then. A refusal changes nothing.
3. While I'm subscribed, I get every read of my sample that's within the errors I allowed, once and in order. If I can't keep up, my stream ends. It never has a gap.
4. Assigned and unassigned reads add up exactly to those received.
5. Trimming removes the two tags and nothing else, and every remaining letter keeps its own score.
6. A slow laboratory never holds up the machine or another laboratory.
7. A common unknown pair of tags is never missed, and its count is never overstated.
