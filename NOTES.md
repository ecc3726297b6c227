# Notes

## Open questions
- Is it enough to look at the clock once a second? If it's set back to less than a second before a sweep, it may catch up before the market looks, and that sweep's wait then stays.

## What must always hold
1. Every certified remainder is true of the cart it names.
2. My notebook lists exactly the totals that fit my clues, and never uses anyone else's.
3. Combining two carts adds their eggs exactly, and nothing known about either is lost.
4. Nobody can count a covered cart. Its total is told only as it leaves the game.
5. The highest bid wins the cart, and I never pay more than I agreed to, for a cart or a clue.
6. No coin goes missing, and nobody but me can spend my coins or sell my carts.
7. A trade that was confirmed to me is kept, even if the server crashes.
8. A load that `plan` shows really fills those trays, and no load that's allowed gains more.
9. A plan, a tried load or a clue's TOTALS and AFTER rests on my clues alone. It tells me nothing of a count, or of anyone else's clues or bids.
10. A tried load lists exactly the totals that I'd have after combining those carts.
11. An auction's end stays put, unless it's further off than its place in the line allows, and then moves only that far.
12. Buying a clue never leaves me with more totals than AFTER showed.
13. AFTER equals TOTALS just when the clue would tell me nothing new.
14. Every auction in a `later` row ends at least 15 seconds before its order does.
15. Sales between other traders never change the news that I hear, or whether I'm told that I missed some.
16. An amount is read as just the number that I wrote, or is refused.

## Other rules
- Names are free, and anyone who can reach the server may join. A name is never freed, and a lost key stays lost. A crash may save a name whose key never arrived.
- A join that's refused counts against its address. Signing in isn't limited.
- The market is meant for a few hundred players.
- The game has no end, and scores never reset.
- Five carts are on sale at a time. Each shows a range, and every count in it is equally likely.
- A cart's reserve is the grocer's price for the middle of its range.
- A bid's coins are set aside until the cart leaves. Others see how many bids there are, and then the winner and the price.
- A tie between bids or offers goes to the earlier one, and changing yours makes it the latest.
- An auction whose time ran out while the server was down is settled when it starts again.
- If the clock is set back by any amount, or `--pace` is lowered, deadlines are brought forward within two seconds, as far as their places need. The next cart's place in the line allows it one pace, the one after it two, and so on. An order is allowed 19. A deadline is never put off.
- A cart whose time is up can be packed until it's sent off.
- A cart that's won stays covered. Only its owner can have it packed, but anyone can still trade clues about it, and read their own notebook for it.
- A clue's seller keeps it, and its buyer may sell it on. Nobody can pay for a clue that they already hold, but one that their other clues imply costs its full fee.
- In `clues`, TOTALS is how many totals my notebook has for the cart. AFTER is the most of them that share one remainder in that size of box, so it's the worst case. An average would break rule 12, and the number that I'd really be left with would break rule 4. It's `-` if I hold that very clue.
- Each row of `clues` stands alone, and is the same whatever my purse holds. With the fullest yard and every clue on offer, `clues` takes no more than a few times as long as `notebook`, or about six times with hundreds of sellers.
- Only the first offer of each clue is announced. A sale is told only to its seller.
- Combining makes a cart with a new number, and ends the offers about its two parts. Everyone's clues about the parts still count in their notebooks.
- `combine` with several carts does what combining them two at a time from the left would, with the same numbers and news, and gives only the last step's reply. It's all or nothing, even in a crash.
- `notebook` tries a load of any carts, whoever owns them. It refuses a repeated or unknown cart, or too many farm carts.
- In `plan`, a load is sure if every total that my notebook allows for it fills the trays. Its gain is the caterer's pay for its least total, less the reserves of its carts on sale, less the grocer's pay for the least totals of my own carts in it.
- The best load has the greatest gain. Ties go to lower reserves, then fewer carts, then the lower number where the two rising lists first differ. Rows are planned separately, so they may share carts.
- A `now` load has only my carts. A `later` load has at least one that's on sale, and each of those must leave at least 15 seconds before the order does, by exact times and at any pace. Their reserves together must be at most my purse plus my bids on those same carts. A cart whose time is up is no longer on sale, as for `bid`.
- A `later` row is shown only if it gains more than the `now` row, or more than 0 if there's none, and never to a trader who owns too many carts to bid.
- Trying a load and `plan` are free, and change nothing. With the fullest yard, `plan` takes about as long as `notebook`.
- Four caterers have orders at a time, each for 10 to 19 times the pace. A caterer takes any load, but only an exact one ends the order.
- A cart's count is announced when it's sold to the grocer or a caterer, or leaves unsold.
- `sweep` tops a purse up to 500 coins, at most every ten minutes, for a trader with no carts and no bids. Setting the clock back to before a sweep ends its wait, which doesn't return when the clock catches up.
- News isn't kept for traders who are away. If more than 1,000 notices for one trader are waiting, public and private together, they're told once that they missed some, and hear the latest 1,000. Saved notices that are too old for anyone to hear are removed.
- An amount with commas can't have a sign or leading zeros, though one without them can. A cart's number or a box's size never has commas.
- A name is 1 to 16 ASCII letters or digits, and case is ignored everywhere. A trader may be connected more than once.
- Before signing in, a wrong key, a line that isn't a command or five silent minutes closes the connection. A line over 256 bytes always does. A trader who leaves a line unfinished for five minutes is dropped.
- The counts of joins and commands start again when the server does.
- The quotas are 100,000 traders, 1,000 joins an hour from all of the server's own (loopback) addresses together, 100 from each other address, 16 farm carts in a load, and 1,000,000 coins for a bid or a clue. A trader who owns 50 carts can't bid. After a burst of 100, a trader is slowed to 20 commands a second, over all of their connections.
