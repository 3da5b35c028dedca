# Reviews

## 2027-01-07, at 0f091a8
One bug, which needs input that's allowed but extreme. I found nothing wrong at ordinary sizes. The
code hasn't changed since the review below, so its bug and its questions are still open.

### Bug: a very slow sweep never ends while people keep writing, and other tickets stay stuck
**Input.** There's plenty of memory. The office sends these, and issues tokens to those with names:

    PERSON ann chem 0.00
    PERSON cy math 0.00
    PERSON pat chem 10000.00
    PERSON sam chem 10000.00
    PERSON gil chem 10000.00
    FUND nsf lab:0.00:pat
    FUND gift lab:0.00:gil
    STANDINS pat sam

1. It adds 5,000 people, `p0` to `p4999`, with limits of 50000.00. Person i's stand-ins are the 20 from
   number 20 × i on, modulo 5,000. The same 20 sign the only stage of fund i, for funds `f0` to `f99`.
2. Ann submits ten requests, each with a 1.00 line on all 100 funds. Then she sends
   `SUBMIT small nsf 5.00 Pen`, and Pat has ticket 1001.
3. Pat and all 5,000 get an absence that begins in ten seconds. Sam stays here.
4. From then on, Cy submits a $5 request on `gift` ten seconds after each reply.

**Right answer.** Sam gets the pen. Rule 9 of NOTES.md says that a request doesn't wait for someone
who's away while a lawful stand-in is here. README.md warns that such a sweep is slow, but not that it
may never end. Without step 4, Sam had the pen after 6 minutes.

**What it did.** After 12 minutes Sam had nothing, Pat's `APPROVE 1001` got `ERR gone`, and the office
had no `stalled` ticket. Three times it held up Cy's `SUBMIT` for two minutes, and moved no ticket. The
log had `a change wasn't saved, because it took more than 10 s and other writers that were waiting went
first`, and `jobs: due is stuck`. It was the same after a restart. Sam got the pen 40 s after the office
withdrew the ten large requests. No data was lost.
- The size depends on the machine. With 1,000 people the sweep ended, in 40 s. With 2,000 and 3,000 its
  work was thrown away once or twice before it ended.
- A campus closure with ordinary requests didn't do it. With 2,000 people away, 3 stand-ins each and
  3,000 one-fund requests, the sweep took 21 s, and another write took 0.1 s.

### For the owner to decide
README.md or NOTES.md allows each of these, or doesn't rule it out. I saw each one happen.
1. **A command that looks like a question clears a list.** `OVERSIGHT chem`, with `SHOW` left off, gets
   `OK` and removes the dean. A laser that she had rejected, and Ann had amended by a full stop, went to
   the buyers and was taken. Likewise `AWAY pat` gets `OK` and marks Pat as here.
2. **Absences count only for signers.** A `revise` ticket stays with a requester who's away, and a `buy`
   ticket with the only buyer, who's away. Their stand-ins get nothing, and the office isn't told.
3. **A taken request's record hides which approvals counted.** Pat's limit is cut and the stage is
   replaced, so Pat's approval reads `valid=no`. After `TAKE` it reads just like the one that counted.
4. **A buyer can't list what they took.** After `TAKE` it's in neither `INBOX` nor `REQUESTS`. If their
   client crashes before it places the order, they need the request's id, or the office, to find it.
5. **A line can be dropped after approval.** Pat approves a laser with safety goggles. Ann removes the
   goggles, and the laser is offered to the buyers without Pat being asked.
6. **A former approver reads on.** Pat approves a $1 pen. Ann replaces it with a $5,000 line on a fund
   that Pat has no part in, and Pat can read that.

### Tried, with nothing wrong
- 24,000 random steps through the built program, against a model of my own, written from README.md and
  NOTES.md. After each step I compared every inbox and every watcher, and someone's `REQUESTS` and
  `SHOW REQUEST`. They included kills, absences that begin microseconds apart, people named `office`
  and `buyers`, and descriptions that look like fields.
- Builds of four earlier releases, each with a random history, upgraded directly and one after another.
  Only what NOTES.md describes changed. The last release refuses the data after a handover or an
  amendment, and none of them started on data that it would have lost.
- The data folder reached through a link, or removed, moved or replaced while in use. It doesn't confirm
  writes to files that are gone. A flipped bit or a missing file either changes nothing or gives exit 4.
- A disk that refuses writes as an absence begins. Every `OK` was kept, no `ERR unavailable` was saved,
  and the tickets moved a second after it recovered.
- 5,000 watching buyers' connections that all take one ticket. One got it.
- 300,000 open requests. Pages come at once and a restart takes 2 s. A sweep takes about 30 s, so a
  change can take that long to reach the newest request.
- 8,000 of the largest amendments, 20,000 dropped watchers and 200,000 queries, in 64M. Memory stayed
  under 14 MB.
- A replaced token on open connections, the largest page numbers, and `--redeliver` up to centuries.

## 2027-01-06, at bf028a2
One bug, which shows only when memory is full. I found no way to approve one's own request, to sign
above a limit, or to get unapproved lines to the buyers.

### Bug: with memory full, small replies and the office's commands get a reset connection
**Input.** Start with `STET_MEMORY=64M`. The office sends these, and issues everyone a token:

    PERSON ann chem 0.00
    PERSON eve arts 0.00
    PERSON gus chem 5000.00
    PERSON dee chem 5000.00
    PERSON bob po 0.00 buyer
    FUND bulk lab:0.00:gus
    FUND doe lab:0.00:dee
    OVERSIGHT chem s0:0.00:dee s1:0.00:dee … s9:0.00:dee

1. Ann submits request 1, with 100 lines of `doe 1.00` and 500 `x`s. Dee approves all 11 stages.
2. Eve submits requests of that size on `bulk` until she gets `ERR unavailable`, after about 390.
3. The office sends `WITHDRAW 1`, `HANDOVER 1 bob` and `REQUESTS`, each on a new connection.

**Right answer.** Either command gets `OK`, and `REQUESTS` lists 20 summaries, in under 2 KB. NOTES.md
says that once memory is three quarters full, "Smaller replies, deliveries and the office's commands
go on".

**What it did.** Each connection was reset with no reply, and the log had `task stopped: Memory`.
Request 1 stayed in the buyers' queue, so the office couldn't stop the purchase. It was the same after
a restart. All three worked after a restart with 256M, and no data was lost.
- Bob's `INBOX` (52 KB) was reset in one run, and his `WATCH` in another, before any delivery. At other
  times they worked.
- `REQUESTS` needs no oversight to fail. Step 2 is enough, for the office and for Eve.
- A higher limit doesn't rule it out. With 20 requests like Ann's, her `REQUESTS` and the office's were
  reset in a full store of 512M, and also of 256M with just three oversight stages.

### For the owner to decide
README.md or NOTES.md allows each of these, so none counts as a bug. I saw each one happen.
1. **A handover can get round a department's oversight.** Cy of math submits a $5 pointer, and it's
   handed to Ann of chem. She amends it to a $10,000 laser. It reaches the buyers without chem's dean,
   who signs from $10,000.
2. **A fund's rejection can be got round.** Gil rejects a laser on `gift`. Ann moves it to `nsf`, whose
   signer's ticket doesn't mention the rejection, and it's bought. A new request a cent below the
   rejecting stage's threshold gets through too, and so does an amended one once the stage is renamed.
3. **Splitting gets round limits.** Two requests of $6,000 are bought without the dean. With no oversight
   list, Pat, whose limit is $10,000, approves $20,000 alone when it's on two of Pat's funds.
4. **One person can give both signatures.** Pat signs `lab`, and then `grants` as Gil's stand-in. Both
   still count after the office takes Pat off Gil's list. A buyer can also take their own request.
5. **A stuck sweep holds up unrelated requests.** With memory full, give 200 large stalled requests a
   signer, and then mark Pat away. After 70 s a later $5 request still hadn't reached Pat's stand-in,
   and Pat's `APPROVE` got `ERR gone`. Only the log says so. One person's daily quota can fill 64M.
6. **A handover can lead to a double order.** If the new requester sends the original `SUBMIT`, it makes
   a second request with the same reference and lines. The former one gets `ERR exists` for a request
   that they can no longer see.
7. **NOTES.md's two open questions.** Handing a request to its approver by mistake drops the approval,
   though the ticket says that approvals are kept, and handing it back doesn't restore it. A former
   requester who only reordered the lines is barred from signing for good, which can stall the request.
8. **Two of the office's slips pass in silence.** `OVERSIGHT chme …` gets `OK`, and oversees nobody. When
   the last buyer stops being one, approved requests wait, and the office isn't told.
9. **Anyone can set off the slow sweep** that README.md describes, by sending `AWAY` with just their own
   name. With its 1,000 absent people and ten 100-fund requests, the office's next command waited 29 s.

### Tried, with nothing wrong
- Odd amounts, numbers of 60,000 digits, odd Unicode, invalid UTF-8, absences in the years 0 and 9999,
  a leap second, a command cut off mid-line, and pipelined commands on a half-closed connection.
- 50 clients retrying 30,000 submissions through five kills. Each was made just once.
- Moving those 30,000 tickets, which took about 3 s each time: with a kill midway, with 800 watchers and
  one that never reads, and with 40 absences in 8 s during 2,000 handovers. Every ticket arrived.
- A watcher that's silent for over five minutes, and a second server on the same folder (exit 3).
- A journal cut short. The store logs that, and starts with what came before the cut. An emptied journal
  is refused (exit 4).

### What's called proved
In a scratch copy, `stet prove` passed with all of these slips at once. None is in the program, and I
didn't run the tests on them.
- Every watcher is sent the office's tickets.
- Every token of one length has the same hash.
- Commands run with tomorrow's date.
- Everyone's `REQUESTS` is empty when request 1 has over five lines, which tells outsiders about it.
- A ticket prints a total that's a dollar short, and a request reads `approved` before its oversight.
