# Notes

## What must always hold
- Every certified remainder is true of the cart it names.
- My notebook lists exactly the totals that fit my clues, and never uses anyone else's. For a tried load, it lists exactly those that I'd have after combining those carts.
- Combining two carts adds their eggs exactly, and nothing known about either is lost.
- Nobody can count a covered cart. Its total is told only as it leaves the game. A plan, a tried load or a clue's TOTALS and AFTER rests on my clues alone, and tells me nothing of a count, or of anyone else's clues or bids.
- The highest bid wins the cart, and I never pay more than I agreed to, for a cart or a clue.
- An amount is read as just the number that I wrote, or is refused.
- No coin goes missing, and nobody but me can spend my coins or sell my carts.
- A trade that was confirmed to me is kept, even if the server crashes.
- A load that `plan` shows really fills those trays, and no load that's allowed gains more.
- Every auction in a `later` row ends at least 15 seconds before its order does, by exact times and at any pace.
- Buying a clue never leaves me with more totals than AFTER showed, and AFTER equals TOTALS just when the clue would tell me nothing new.
- A deadline is never put off. It stays put unless it's further off than it's allowed to be, as when the clock is set back by any amount or `--pace` is lowered, and then it moves only that far, within two seconds. The next cart to leave is allowed one pace, the one after it two, and so on. An order is allowed 19.
- Sales between other traders never change the news that I hear, or whether I'm told that I missed some.

## Other rules

### Carts and orders
- Five carts are on sale at a time. Each shows a range, and every count in it is equally likely. Its reserve is the grocer's price for the middle of that range.
- A bid's coins are set aside until the cart leaves. A trader who owns 50 carts can't bid.
- A bid or a clue's price is at most 1,000,000 coins. A tie between bids or offers goes to the earlier one, and changing yours makes it the latest.
- An auction whose time ran out while the server was down is settled when it starts again.
- Anyone can have a cart packed until it's sent off, even if its time is up. Once it's won, only its owner can, but anyone can still trade clues about it, and read their own notebook for it.
- A cart's count is announced when it's sold to the grocer or a caterer, or leaves unsold.
- Four caterers have orders at a time, each for 10 to 19 times the pace. Only an exact load ends an order.

### Clues
- A clue's buyer may sell it on. Nobody can pay for a clue that they already hold, but one that their other clues imply costs its full fee.
- Each row of `clues` stands alone, and is the same whatever my purse holds.

### Loads and plans
- A load is made of at most 16 farm carts.
- Combining makes a cart with a new number, and ends the offers about its parts. With several carts, it uses the same numbers and makes the same news as combining them two at a time would, and gives only the last step's reply. It's all or nothing, even in a crash.
- A plan's load is allowed only if its reserves together are at most my purse plus my bids on those same carts, and I may bid on each of them. So it has no cart on sale whose time is up, and none at all if I own too many carts to bid.
- Of two loads with the same gain, a plan prefers lower reserves, then fewer carts, then the lower number where the two rising lists first differ. A `later` row is shown only if it gains more than the `now` row, or more than 0 if there's none.
- Trying a load and `plan` are free, and change nothing.
- With the fullest yard, `plan` takes about as long as `notebook`. With every clue on offer too, `clues` takes no more than a few times as long, or about six times with hundreds of sellers.

### Traders and connections
- A name is 1 to 16 ASCII letters or digits, and case is ignored everywhere. The market has room for 100,000 names, and never frees one, even if a crash kept its key from arriving.
- A join that's refused counts against its address's hourly allowance, which starts again when the server does.
- A trader may be connected more than once. After a burst of 100 commands, they're slowed to 20 a second over all of their connections. That count also starts again when the server does.
- Before signing in, a wrong key, a line that isn't a command or five silent minutes closes the connection. After that, a line left unfinished for five minutes does. A line over 256 bytes always does.
- An amount with commas can't have a sign or leading zeros, though one without them can. A cart's number or a box's size never has commas.
- `sweep` tops a purse up to 500 coins, at most every ten minutes, for a trader with no carts and no bids. Setting the clock back to before a sweep ends its wait, which doesn't return when the clock catches up. But the market looks at the clock only once a second, so the wait may stay if the clock is set back to less than a second before the sweep.

### News
- Only the first offer of each clue is announced. A sale is told only to its seller.
- News isn't kept for traders who are away. If more than 1,000 notices for one trader are waiting, public and private together, they're told once that they missed some, and hear the latest 1,000. Saved notices that are too old for anyone to hear are removed.
