# Notes

## Open questions
- SPEC.md doesn't say who may open an account. Anyone who can reach the server may, so one person can take several names and pass their starting coins to one of them by selling clues. A lost key can't be recovered, and a name is never freed.
- Should a name cost something, such as an invitation? At 100 joins an hour, one address can fill the market for good in six weeks. Each name also has its own allowance of commands, and 2,000 names flooding the server delay everyone's bids by about 0.4 s. A proxy on the server's own machine, as for TLS, turns the limit on joins off.
- Should a join that's refused count against its address? It does, which limits how fast names can be probed, but 100 tries at a taken name shut a whole café out for an hour.
- Should a trader be charged for a clue that their notebook already implies? They are, even for a load whose parts they packed in that size, since only that gets them a certificate to sell. It could instead be refused, or certified for nothing.
- SPEC.md gives no number of players. A cart is saved whole with all of its clues, so a clue costs more to record the more traders hold one: about 3 ms with 4,000 on a cart. For far more than that, clues would need a table of their own.
- SPEC.md gives no end to the game, so the market runs for good, and scores never reset.

## What must always hold
1. Every certified remainder is true of the cart it names.
2. My notebook lists exactly the totals that fit my clues, and never uses anyone else's.
3. Combining two carts adds their eggs exactly, and nothing known about either is lost.
4. Nobody can count a covered cart. Its total is told only as it leaves the game.
5. The highest bid wins the cart, and I never pay more than I agreed to, for a cart or a clue.
6. No coin goes missing, and nobody but me can spend my coins or sell my carts.
7. A trade that was confirmed to me is kept, even if the server crashes.

## Other rules
- Five carts are on sale at a time. Each shows a range, and every count in it is equally likely.
- A cart's reserve is the grocer's price for the middle of its range.
- A bid's coins are set aside until the cart leaves. Others see how many bids there are, and then the winner and the price.
- A tie between bids or offers goes to the earlier one, and changing yours makes it the latest.
- An auction whose time ran out while the server was down is settled when it starts again.
- If the clock is set back or `--pace` is lowered, deadlines are brought forward. The next cart then leaves within one pace, the one after it within two, and an order within 19. A deadline is never put off.
- A cart that's won stays covered. Only its owner can have it packed, but anyone can still trade clues about it, and read their own notebook for it.
- A clue's seller keeps it, and its buyer may sell it on. Nobody can pay for a clue that they already hold, but they can pay for one that their other clues imply.
- Only the first offer of each clue is announced. A sale is told only to its seller.
- Combining makes a cart with a new number, and ends the offers about its two parts. Everyone's clues about the parts still count in their notebooks.
- Four caterers have orders at a time, each for 10 to 19 times the pace. A caterer takes any load, but only an exact one ends the order.
- A cart's count is announced when it's sold to the grocer or a caterer, or leaves unsold.
- `sweep` tops a purse up to 500 coins, at most every ten minutes, for a trader with no carts and no bids. Setting the clock back to before a sweep ends its wait.
- News isn't kept for traders who are away. One who falls 1,000 notices behind is told that they missed some.
- A name is 1 to 16 ASCII letters or digits, and case is ignored everywhere. A trader may be connected more than once.
- Before signing in, a wrong key, a line that isn't a command or five silent minutes closes the connection. A line over 256 bytes always does.
- The counts of joins and commands start again when the server does.
- The quotas are 100,000 traders, 100 joins an hour from one address other than the server's own, 16 farm carts in a load, and 1,000,000 coins for a bid or a clue. A trader who owns 50 carts can't bid. After a burst of 100, a trader is slowed to 20 commands a second, over all of their connections.
