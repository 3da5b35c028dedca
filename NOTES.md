# Notes

## What must always hold
1. Nobody approves their own request, and nobody approves it as their stand-in, however long the
   chain. A request is my own while I'm its requester, and for good if I submitted it or have
   changed its lines.
2. Nobody signs for more than their own limit, or than the limit of anyone they stand in for.
3. Buyers get a request only when every line is approved, at every stage that it needs, for its
   current amount to the cent.
4. I approve only what I was shown. If it changes before I answer, my answer doesn't count.
5. An amendment doesn't bring a request back to me unless it affects what I approved.
6. No request is lost. Until it's taken or withdrawn it's in somebody's inbox, even after a crash.
7. No request is bought twice.
8. Nobody answers, amends or withdraws in my name, though the office may withdraw.
9. A request doesn't wait for someone who's away while a lawful stand-in is here.
10. Nobody sees a request that they have no part in.
11. Buyers never get a request that draws on a fund where a stage rejected it, unless that stage has
    since approved the fund's current lines, or the office has taken the stage away.
12. `OK` to a `SUBMIT` means that the request is in somebody's inbox.
13. An office command changes nothing in the lists or the tokens but what it names.
14. However a request is split across funds, buyers get it only when every oversight stage that it
    needs has validly approved all of its current lines.
15. Nobody oversees their own request, or a total above the limit of anyone in their chain.
16. An amendment that only removes or reorders lines undoes no oversight approval.
17. Buyers never get a request that an oversight stage rejected, whatever its total and its funds,
    unless that stage has since approved its current lines, or the office has taken the stage away.
18. Only the office hands a request over, and only its present requester can amend it.
19. A handover changes no line, and lifts no rejection.
20. Repeating a `SUBMIT` never makes a second request, whoever now has the first.
21. A list is never cleared unless the message says `NONE`.
22. A taken request's record never changes, and never calls an approval valid that wasn't when it was
    taken.
23. Other people's requests never keep mine from its stand-in for good, or keep the office from
    withdrawing it.
24. Nobody is given a new ticket to sign a request, for a fund or for oversight, unless they have the
    authority to sign it at that moment, by the lists, limits and absences as they then are. It's the
    stage's turn, the chain starts with one of its signers, each later person is a listed stand-in for
    the one before, who's away, it's nobody's own request, and every limit covers the amount.
25. Changes that leave my request's route as it is never keep it from its stand-in for good.

## Other rules
- At a fund's stage, a signing limit is measured against all that one request draws on that fund, and
  at an oversight stage against the request's whole total. So where no oversight stage is needed,
  someone with a $5,000 limit who signs for two funds can approve a $10,000 request alone.
- A request comes under the campus's oversight list, and that of the department it was submitted
  from, even if its requester later moves or it's handed over. A list may be set for a department
  that has nobody in it.
- A new oversight list applies to every request that isn't closed, even in the buyers' queue.
- If an earlier stage has to sign again, a later one's waiting ticket is taken away, but that alone
  undoes no approval.
- A stand-in is bound by the lowest limit in the chain, which includes the absent signer's and their
  own. So a stand-in needs a limit of their own.
- A lower price needs approval again. Removing a whole line doesn't, and nor does putting it back. An
  approval stays even when all of its fund's lines go, so its approver can still read the request.
- Until a buyer takes the request, an approval counts only while its signer is listed for the stage
  and the limits still cover it. So setting a leaver's limit to 0.00 takes what they signed out of the
  buyers' queue. The end of an absence, or a new list of stand-ins, doesn't undo it.
- One person may sign two stages of a request, if both are routed to them.
- What's in a request is secret, but not that it exists. Requests and tickets are numbered in order,
  and `ERR forbidden` tells an outsider that a number is in use.
- The office is trusted. It can't submit, approve or take a request, but it can issue anyone's token.
- Nobody is ever removed. For someone who leaves, the office sets their limit to 0.00 and issues a
  token that it keeps to itself. It can hand each of their requests to a colleague.
- A request may be handed to someone who approved it. That drops just the approvals that have the new
  requester anywhere in their chain.
- Whoever submitted a request, or has changed its lines, is never asked to sign it after a handover,
  even if it stalls as a result.
- An approval that a handover dropped stays dropped when the request is handed on. Someone who only
  held the request, and changed no line, may then be asked to sign it.
- A request may be handed to someone who rejected it. The rejection stands, and after an amendment
  somebody else has to sign at that stage.
- A former requester can still see a request if they have another part in it, as a buyer may.
- `HANDOVER` gets `ERR no_request`, `ERR no_person` or `ERR closed`, in that order. Otherwise, handing
  a request to its present requester does nothing.
- A request may draw on any fund, whatever the requester's department. Its signers decide.
- A buyer may take their own request, once others have approved it.
- A request can be seen by its requester, the office, whoever holds one of its tickets, and anyone in
  the chain of one of its approvals or listed rejections. Once it's taken, every buyer can see it.
- A stage's new rejection replaces its last one, and goes to the end of the list. A rejection stays
  listed when the office takes its stage away.
- A request that an earlier release saved as rejected keeps that rejection. One that had already been
  amended or withdrawn has none.
- Amending a request to the lines that it already has does nothing, even if it was rejected.
- An approval that an amendment undid stays undone if the old lines come back. One that the office's
  change made invalid counts again if that's reversed, unless its stage has been answered since.
- A stage is known by its list and its name, so renaming one has it signed again, and frees it from
  its rejection. A fund and a department that share a name have nothing to do with each other.
- `SUBMIT` with a reference that's in use gets `ERR exists`, unless the lines are that request's
  current ones and the sender is its requester. Then it does nothing, and gets that request's id, or
  `ERR closed` if it's closed.
- A request's reference, and its place in the daily quota, stay with the person who submitted it. So
  someone who's handed requests may have several with one reference, and can still use it themselves.
- The buyers' queue counts as somebody's inbox, even while nobody is a buyer.
- Reordering the lines that a waiting ticket shows gives the ticket a new number.
- Tickets move a moment after the lists change, an absence begins or ends, the clock is set back or
  the server starts, or longer if very many are open or slow to route. A ticket that should have moved
  can't be answered, though its holder can read the request until it does.
- If things change during a sweep, a ticket may go for a while to someone lawful who's no longer the
  first choice, and the office may be told of a stall that's just been mended.
- If a sweep can't issue the `sign` ticket that it planned, the request's other funds still move. That
  list keeps the tickets that it may still have, and may have none until it's routed again. A request
  that would be left with no ticket keeps its old ones. It's routed again at once, by itself, and if
  that chain lapses too then it waits for the next sweep.
- A ticket is issued at the moment when its change has its turn in the store, to the millisecond. An
  absence that ends while that change is being routed or written has the ticket moved afterwards.
- A `stalled` ticket gets a new number when the total that it gives changes. One that the first
  release saved gets a new number just after the server starts.
- A watcher isn't told when a ticket is taken away. It just isn't delivered again. One who's made a
  buyer may not be sent the tickets that were already in the queue until the next redelivery.
- When memory is full, replies of up to 64 KiB, deliveries and the office's commands go on, and any
  other message gets its answer or an `ERR` line. README.md has the limits.
- A person's token may have 32 connections open at once, and one more gets `ERR busy`. A new token
  starts with none. The office has no such limit.
- Sizes: 64 bytes in a name, 500 in a description or a reason (with no `|` or control characters),
  and 64 KiB in a message. 100 lines in a request, each from 0.01 to a trillion. 10 stages in a fund
  or an oversight list, 20 people in a list or a chain, and 50 absences. A person may submit 1,000
  requests a day (UTC).
