# Reviews

## 2027-01-06, at bf028a2
One bug, which shows only when memory is full. I found no way to approve one's own request, to sign
above a limit, or to get unapproved lines to the buyers.

### Bug: with memory full, small replies and the office's commands get a reset connection
**Input.** Start with `STET_MEMORY=64M`. The office sends these, and issues everyone a token:

    PERSON ann chem 0.00
    PERSON eve arts 0.00
    PERSON gus chem 5000.00
    PERSON dee chem 5000.00
    PERSON bob po 0.00 buyer
    FUND bulk lab:0.00:gus
    FUND doe lab:0.00:dee
    OVERSIGHT chem s0:0.00:dee s1:0.00:dee … s9:0.00:dee

1. Ann submits request 1, with 100 lines of `doe 1.00` and 500 `x`s. Dee approves all 11 stages.
2. Eve submits requests of that size on `bulk` until she gets `ERR unavailable`, after about 390.
3. The office sends `WITHDRAW 1`, `HANDOVER 1 bob` and `REQUESTS`, each on a new connection.

**Right answer.** Either command gets `OK`, and `REQUESTS` lists 20 summaries, in under 2 KB. NOTES.md
says that once memory is three quarters full, "Smaller replies, deliveries and the office's commands
go on".

**What it did.** Each connection was reset with no reply, and the log had `task stopped: Memory`.
Request 1 stayed in the buyers' queue, so the office couldn't stop the purchase. It was the same after
a restart. All three worked after a restart with 256M, and no data was lost.
- Bob's `INBOX` (52 KB) was reset in one run, and his `WATCH` in another, before any delivery. At other
  times they worked.
- `REQUESTS` needs no oversight to fail. Step 2 is enough, for the office and for Eve.
- A higher limit doesn't rule it out. With 20 requests like Ann's, her `REQUESTS` and the office's were
  reset in a full store of 512M, and also of 256M with just three oversight stages.

### For the owner to decide
README.md or NOTES.md allows each of these, so none counts as a bug. I saw each one happen.
1. **A handover can get round a department's oversight.** Cy of math submits a $5 pointer, and it's
   handed to Ann of chem. She amends it to a $10,000 laser. It reaches the buyers without chem's dean,
   who signs from $10,000.
2. **A fund's rejection can be got round.** Gil rejects a laser on `gift`. Ann moves it to `nsf`, whose
   signer's ticket doesn't mention the rejection, and it's bought. A new request a cent below the
   rejecting stage's threshold gets through too, and so does an amended one once the stage is renamed.
3. **Splitting gets round limits.** Two requests of $6,000 are bought without the dean. With no oversight
   list, Pat, whose limit is $10,000, approves $20,000 alone when it's on two of Pat's funds.
4. **One person can give both signatures.** Pat signs `lab`, and then `grants` as Gil's stand-in. Both
   still count after the office takes Pat off Gil's list. A buyer can also take their own request.
5. **A stuck sweep holds up unrelated requests.** With memory full, give 200 large stalled requests a
   signer, and then mark Pat away. After 70 s a later $5 request still hadn't reached Pat's stand-in,
   and Pat's `APPROVE` got `ERR gone`. Only the log says so. One person's daily quota can fill 64M.
6. **A handover can lead to a double order.** If the new requester sends the original `SUBMIT`, it makes
   a second request with the same reference and lines. The former one gets `ERR exists` for a request
   that they can no longer see.
7. **NOTES.md's two open questions.** Handing a request to its approver by mistake drops the approval,
   though the ticket says that approvals are kept, and handing it back doesn't restore it. A former
   requester who only reordered the lines is barred from signing for good, which can stall the request.
8. **Two of the office's slips pass in silence.** `OVERSIGHT chme …` gets `OK`, and oversees nobody. When
   the last buyer stops being one, approved requests wait, and the office isn't told.
9. **Anyone can set off the slow sweep** that README.md describes, by sending `AWAY` with just their own
   name. With its 1,000 absent people and ten 100-fund requests, the office's next command waited 29 s.

### Tried, with nothing wrong
- Odd amounts, numbers of 60,000 digits, odd Unicode, invalid UTF-8, absences in the years 0 and 9999,
  a leap second, a command cut off mid-line, and pipelined commands on a half-closed connection.
- 50 clients retrying 30,000 submissions through five kills. Each was made just once.
- Moving those 30,000 tickets, which took about 3 s each time: with a kill midway, with 800 watchers and
  one that never reads, and with 40 absences in 8 s during 2,000 handovers. Every ticket arrived.
- A watcher that's silent for over five minutes, and a second server on the same folder (exit 3).
- A journal cut short. The store logs that, and starts with what came before the cut. An emptied journal
  is refused (exit 4).

### What's called proved
In a scratch copy, `stet prove` passed with all of these slips at once. None is in the program, and I
didn't run the tests on them.
- Every watcher is sent the office's tickets.
- Every token of one length has the same hash.
- Commands run with tomorrow's date.
- Everyone's `REQUESTS` is empty when request 1 has over five lines, which tells outsiders about it.
- A ticket prints a total that's a dollar short, and a request reads `approved` before its oversight.
