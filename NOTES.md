# Notes

## Open questions
- **May an urgent draft spend the check-in reserve?** The spec only forbids photographs. Here drafts
  can't either, since a missed check-in may start a search for her.
- **Is an item still worth the satellite once its deadline can't be met?** Here it is, if the money
  left can pay for all of it.
- **Should check-ins go out with nobody at the keyboard?** Here they do, and such a check-in says
  that it's automatic and doesn't show that she is well.
- **Do the budget and the allowances renew?** Here they cover the whole assignment, and she tops
  them up by raising them in keeper.json.

## Rules that must always hold
1. Photographs never spend the money reserved for my check-ins.
2. The keeper never buys more than my budget, or sends more than a link's data allowance.
3. Every call is charged in whole billing units, and at least its minimum, even if it drops or the
   keeper crashes.
4. A paid link with nothing left to send is closed before its next unit begins.
5. I never pay an expensive link for a routine item, and I do for a deadline that needs it.
6. Nothing leaves my outbox, or shows as delivered, until the desk has confirmed every byte.
7. A broken transfer resumes where it stopped.
