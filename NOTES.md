# Notes

## What must always hold
These hold for a fund's stages and for oversight stages alike.
1. Nobody signs their own request, or for more than their own limit, and nobody does either as
   someone's stand-in, however long the chain. A request is my own while I'm its requester, and for
   good if I submitted it or have changed its lines.
2. Nobody is given a new ticket to sign unless their chain is lawful at that moment, as README.md
   defines it, by the lists, limits and absences as they then are.
3. However a request is split across funds, buyers get it only when every stage that it needs has
   validly approved all of the current lines that it judges, to the cent.
4. Buyers never get a request that a stage rejected, whatever its amounts, unless that stage has since
   approved the current lines, or the office has taken the stage away. A fund's rejection holds
   whenever the request draws on that fund, and an oversight stage's whatever the funds.
5. I approve only what I was shown. If it changes before I answer, my answer doesn't count.
6. An amendment doesn't bring a request back to me unless it affects what I approved. One that only
   removes or reorders lines undoes no approval.
7. No request is lost. `OK` to a `SUBMIT` means that it's in somebody's inbox, and it's in one until
   it's taken or withdrawn, even after a crash.
8. No request is bought twice, and repeating a `SUBMIT` never makes a second, whoever now has the first.
9. A request doesn't wait for someone who's away while a lawful stand-in is here. Neither other
   people's requests nor changes that leave its route as it is keep it from that stand-in for good.
10. Nobody answers, amends or withdraws in my name, and only a request's present requester amends it.
    The office may withdraw it, and other people's requests never keep it from doing so.
11. Only the office hands a request over, and that changes no line and lifts no rejection.
12. Nobody sees a request that they have no part in.
13. An office command changes nothing in the lists or the tokens but what it names, and a list is never
    cleared unless the message says `NONE`.
14. A taken request's record never changes, and never calls an approval valid that wasn't when it was
    taken.

## Other rules

### People
- The office is trusted. It can't submit, approve or take a request, but it can issue anyone's token.
- Nobody is ever removed. For someone who leaves, the office sets their limit to 0.00 and issues a
  token that it keeps to itself. Such a token also stops someone who's filling the memory.
- A request may draw on any fund, whatever the requester's department.
- One person may sign two stages of a request, and a buyer may take their own request.
- A signing limit at a fund's stage ignores the request's other funds. So where no oversight stage is
  needed, someone with a $5,000 limit who signs for two funds can approve a $10,000 request alone.
- A request can be seen by its requester, the office, whoever holds one of its tickets, and anyone in
  the chain of one of its approvals or listed rejections. Once it's taken, every buyer can see it.
- What's in a request is secret, but not that it exists. Requests and tickets are numbered in order,
  and `ERR forbidden` tells an outsider that a number is in use.

### Stages, approvals and rejections
- A stage is known by its list and its name, so renaming one has it signed again, and frees it from
  its rejection. A fund and a department that share a name have nothing to do with each other.
- An oversight list may be set for a department that has nobody in it. A new one applies to every
  request that isn't closed, even in the buyers' queue.
- Until a buyer takes the request, an approval counts only while its signer is listed for the stage
  and the limits still cover it. It counts again if the office's change is reversed, unless its stage
  has been answered since. The end of an absence, or a new list of stand-ins, doesn't undo it.
- If an earlier stage has to sign again, a later one's waiting ticket is taken away, but that alone
  undoes no approval.
- An approval that an amendment undid stays undone if the old lines come back. One that it kept stays
  even when all of its fund's lines go, so its approver can still read the request.
- Amending a request to the lines that it already has does nothing, even if it was rejected.
- A stage's new rejection replaces its last one, and goes to the end of the list. A rejection stays
  listed when the office takes its stage away.

### Handovers and references
- A request may be handed to someone who answered it. An approval that this drops stays dropped when
  the request is handed on, and a rejection stands, so somebody else has to sign at that stage.
- Someone who only held a request, and changed no line, may be asked to sign it once it's handed on.
- `HANDOVER` gets `ERR no_request`, `ERR no_person` or `ERR closed`, in that order. Otherwise, handing
  a request to its present requester does nothing.
- A request's reference, and its place in the daily quota, stay with the person who submitted it. So
  someone who's handed requests may have several with one reference, and can still use it themselves.

### Tickets
- The buyers' queue counts as somebody's inbox, even while nobody is a buyer.
- A ticket gets a new number when the lines that it shows are reordered, and a `stalled` ticket when
  its total changes.
- A watcher isn't told when a ticket is taken away. It just isn't delivered again. One who's made a
  buyer may not be sent the tickets that were already in the queue until the next redelivery.
- Tickets move a moment after the lists change, an absence begins or ends, the clock is set back or
  the server starts, or longer if very many are open or slow to route. Until then the holder of one
  that should have moved can still read the request.
- A ticket is issued at the moment when its change has its turn in the store, to the millisecond. An
  absence that ends while that change is being routed or written has the ticket moved afterwards.
- If things change during a sweep, a ticket may go for a while to someone lawful who's no longer the
  first choice, and the office may be told of a stall that's just been mended.
- If a sweep can't issue the `sign` ticket that it planned, the request's other funds still move. That
  list keeps the tickets that it may still have, and may have none until it's routed again. A request
  that would be left with no ticket keeps its old ones. It's routed again at once, by itself, and if
  that chain lapses too then it waits for the next sweep.

### Data from earlier releases
- A request that was saved before rejections were listed has one only if it was still rejected.
- A request that was taken before validity was recorded has no `valid=` on its approvals.
- A `stalled` ticket that the first release saved gets a new number just after the server starts.
