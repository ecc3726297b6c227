# Reviews

## 2027-01-07, at 26b8276

### Bug: `plan` recommends `later` loads that can't be delivered

**Input.** Start a new market with `--pace 3`, join, and let the first four orders run out. Wait until `market` and `orders` show the same LEAVES for a cart and an order, which happens every few paces. Pack the carts on sale in 7s, 9s and 11s, and follow a `later` row that has that cart. In one run, 63 seconds in, with lines that don't matter left out:

    market
    26    136-258  0:15    1       788      0     -
    orders
    school   8     6       0:15
    plan
    school   later  440   1468      1172  24 26
    bid 24 680
    bid 26 788
    * Cart 24 goes to a5 for 680 coins.
    * Cart 26 goes to a5 for 788 coins.
    * The school gives up waiting.
    combine 24 26
    deliver 32 school
    NO No such caterer has an order open. Try `orders`.

**Right answer.** No row for the school with cart 26. NOTES.md says that each cart of a `later` load "must leave before the order does", and the ticket that added `plan` hid the row when the two leave at the same moment. A trader who wins a row's carts should be able to deliver them.

**What it did.** It showed a gain of 1,172. The trader paid 1,468, and the school's leaving came in the same burst of news as the cart, so no client could have been quick enough. The load then fetched 1,760 from the grocer, and not 2,640.

I followed rows whose last cart's LEAVES was within a second of the order's, with a script:

| Pace | Wait after winning | Deliveries refused |
|-|-|-|
| 3 | none | 6 of 18 |
| 10 | none | 5 of 9 |
| 45, the default | none | 0 of 22 |
| 45 | one second | 19 of 21 |

So at the default pace a script got in, but someone who types wouldn't. Such rows began about 11 minutes into a new market, and turned up in 14 of 16 markets within 21 minutes.

### For the owner to decide

- **How long should a `later` row leave for combining and delivering?** The rule asks only that the cart leaves first. Even with the bug mended, that could leave a second or two.
- **Behind a proxy on the server's own machine, one stranger can close the market to newcomers for good.** README.md says that the limit on joins is then off, and NOTES.md that a name is never freed. From the server's own address, 100,000 joins took 17 seconds. The next got "NO The market has no room for another trader."
- **Free names are free coins.** You've accepted this, but here is its size: 260 throwaway names gave one trader 780,000 coins, enough to outbid every honest player. The limit on joins allows 300,000 an hour from one address.

### Tried, with nothing found

- Eight traders at once for 150 seconds, with kills between rounds, against a separate model: about 1,300 rows of `clues`, 370 purchases, 1,400 notebook pages and 55 deliveries of `now` loads.
- Fifteen kills in the middle of bidding, a second server on the same folder, a linked folder, and a disk that refuses writes for a while. No confirmed bid was lost. With its journal cut short, altered or missing, the server refuses to start.
- Odd names and numbers, bad bytes, lines of 256 and 257 bytes, a line cut off, a half-closed connection, 3,000 listeners, and strangers who flood before signing in.
- A yard of 49 loads of 16 carts, with every clue on offer: `notebook`, `plan` and `clues` each took about 4 ms. With 300 sellers of every clue, they took 5, 5 and 10 ms.
- Reply times as a leak: a farm cart's page took the same 0.13 ms whether 300 traders held its clues or none did.

I didn't try the limit on joins from another address, or setting the real clock back.
