# Notes

## Open questions
SPEC.md is a short brief. Each of these was decided here, and the owner may want it otherwise.

1. **What is a signing limit measured against?** Against all that one request draws on one fund, so
   splitting a purchase into lines doesn't get it under a limit. Separate funds and separate
   requests aren't added together, even if one person signs for them all.
2. **Whose limit binds a stand-in?** The lowest in the chain, which includes the absent signer's and
   the stand-in's own. So a stand-in needs a limit of their own.
3. **Does a lower price need approval again?** Yes, since approval is "to the cent". Removing a whole
   line doesn't, since each line that's left is still approved as it stands.
4. **Is an approval still valid after the office changes the rules?** Until a buyer takes the
   request, it counts only while its signer is listed for the stage and the limits still cover it.
   The end of an absence, or a new list of stand-ins, doesn't undo it.
5. **May one person sign two stages of a request?** Yes, if both are routed to them.

## What must always hold
1. Nobody approves their own request, and nobody approves it as their stand-in, however long the
   chain.
2. Nobody signs for more than their own limit, or than the limit of anyone they stand in for.
3. Buyers get a request only when every line is approved, at every stage that it needs, for its
   current amount to the cent.
4. I approve only what I was shown. If it changes before I answer, my answer doesn't count.
5. An amendment doesn't bring a request back to me unless it affects what I approved.
6. No request is lost. Until it's taken or withdrawn it's in somebody's inbox, even after a crash.
7. No request is bought twice.
