# Notes

## Open questions
- SPEC.md doesn't say who may open an account. Anyone who can reach the server may, so one person can take several names and pass their starting coins to one of them by selling clues.

## What must always hold
1. Every certified remainder is true of the cart it names.
2. My notebook lists exactly the totals that fit my clues, and never uses anyone else's.
3. Combining two carts adds their eggs exactly, and nothing known about either is lost.
4. Nobody can count a covered cart. Its total is told only as it leaves the game.
5. The highest bid wins the cart, and I never pay more than I agreed to, for a cart or a clue.
6. No coin goes missing, and nobody but me can spend my coins or sell my carts.
7. A trade that was confirmed to me is kept, even if the server crashes.
