# Reviews

## 2027-01-07, at 26b8276

### Bug: `plan` recommends `later` loads that can't be delivered

**Input.** Start a new market with `--pace 3`, join, and let the first four orders run out. Wait until `market` and `orders` show the same LEAVES for a cart and an order, which happens every few paces. Pack the carts on sale in 7s, 9s and 11s, and follow a `later` row that has that cart. In one run, 63 seconds in, with lines that don't matter left out:

    market
    26    136-258  0:15    1       788      0     -
    orders
    school   8     6       0:15
    plan
    school   later  440   1468      1172  24 26
    bid 24 680
    bid 26 788
    * Cart 24 goes to a5 for 680 coins.
    * Cart 26 goes to a5 for 788 coins.
    * The school gives up waiting.
    combine 24 26
    deliver 32 school
    NO No such caterer has an order open. Try `orders`.

**Right answer.** No row for the school with cart 26. NOTES.md says that each cart of a `later` load "must leave before the order does", and the ticket that added `plan` hid the row when the two leave at the same moment. A trader who wins a row's carts should be able to deliver them.

**What it did.** It showed a gain of 1,172. The trader paid 1,468, and the school's leaving came in the same burst of news as the cart, so no client could have been quick enough. The load then fetched 1,760 from the grocer, and not 2,640.

I followed rows whose last cart's LEAVES was within a second of the order's, with a script:

| Pace | Wait after winning | Deliveries refused |
|-|-|-|
| 3 | none | 6 of 18 |
| 10 | none | 5 of 9 |
| 45, the default | none | 0 of 22 |
| 45 | one second | 19 of 21 |

So at the default pace a script got in, but someone who types wouldn't. Such rows began about 11 minutes into a new market, and turned up in 14 of 16 markets within 21 minutes.

### For the owner to decide

- **How long should a `later` row leave for combining and delivering?** The rule asks only that the cart leaves first. Even with the bug mended, that could leave a second or two.
- **Behind a proxy on the server's own machine, one stranger can close the market to newcomers for good.** README.md says that the limit on joins is then off, and NOTES.md that a name is never freed. From the server's own address, 100,000 joins took 17 seconds. The next got "NO The market has no room for another trader."
- **Free names are free coins.** You've accepted this, but here is its size: 260 throwaway names gave one trader 780,000 coins, enough to outbid every honest player. The limit on joins allows 300,000 an hour from one address.

### Tried, with nothing found

- Eight traders at once for 150 seconds, with kills between rounds, against a separate model: about 1,300 rows of `clues`, 370 purchases, 1,400 notebook pages and 55 deliveries of `now` loads.
- Fifteen kills in the middle of bidding, a second server on the same folder, a linked folder, and a disk that refuses writes for a while. No confirmed bid was lost. With its journal cut short, altered or missing, the server refuses to start.
- Odd names and numbers, bad bytes, lines of 256 and 257 bytes, a line cut off, a half-closed connection, 3,000 listeners, and strangers who flood before signing in.
- A yard of 49 loads of 16 carts, with every clue on offer: `notebook`, `plan` and `clues` each took about 4 ms. With 300 sellers of every clue, they took 5, 5 and 10 ms.
- Reply times as a leak: a farm cart's page took the same 0.13 ms whether 300 traders held its clues or none did.

I didn't try the limit on joins from another address, or setting the real clock back.

## 2027-01-07, a second look, at ac77052

Two small bugs. Neither loses a coin, a cart or a clue. The code hasn't changed since the review above, so its bug is still open.

### Bug: other traders' private sales make me miss news, or say that I did

**Input.** Start a new market with `--pace 10`. Ann packs carts 2 to 5 in every box, and offers the 44 clues at 1 coin. 300 traders join. From 0.7 seconds before cart 1 leaves, each buys all 44 by script, reading every line of one reply before sending the next command. That's within the burst of 100, and within "a few hundred players".

**Right answer.** Each buyer hears the only two notices that are for them: who won cart 1, and that cart 6 rolls in. NOTES.md says that a sale is told only to its seller, and that news is missed by one who falls 1,000 notices behind. These buyers were never owed more than two.

**What it did.** In three runs, 65, 290 and 299 buyers got "* You missed some news." Of those, 0, 28 and 6 never heard who won cart 1. With the commands sent in one batch, 67 to 130 lost a notice. In a like rush with no public news at all, 299 of 300 were told that they'd missed some, and hadn't. That also tells them that clues are selling fast.

Nobody lost a notice without the warning. It didn't happen with 200 buyers, with a pause of 50 ms between commands, or to a trader who only listened.

### Bug: setting the clock back by under a minute puts deadlines off

I saw this by running the real `main` in a scenario test that I didn't commit, with `scenarios.move_clock(-59s)`.

**Input.** In a new market at the default pace, `market` shows cart 1 leaving in 0:45. Set the clock back 59 seconds, wait 20, and ask again.

**Right answer.** At most 0:45, and really about 0:25. NOTES.md says that if the clock is set back, deadlines are brought forward and the next cart is allowed one pace. README.md says the same under "Deadlines". A step of two minutes does give 0:26.

**What it did.** It showed 1:24, and every other cart was 59 seconds late too. Cart 1 was still on sale after 100 seconds.

NOTES.md also says that setting the clock back to before a sweep ends its wait. Sweep, spend 6 coins, set the clock back 59 seconds, and sweep again. It answered "NO The market is still clean from last time. Try later." After a step of two minutes, it paid.

### For the owner to decide

- **Should a cart whose time is up still be packed?** Until it's sent off, which takes up to a second, `bid 1 2600` gets "NO That cart isn't on sale.", but `notebook 1` says "on sale". `pack 1 12` then took 24 coins from Bob for a cart that Ann was already sure to get.
- **Is five or six times "a few"?** With 49 farm carts in the yard, five on sale and 300 sellers of every clue, `clues` took 1.3 to 1.9 ms, and `notebook` 0.3 ms. No player would notice.
- **A crash can leave a name with no key.** Twenty clients at a time sent `join` and eleven `pack`s in one write. Five kills left 93 names that were saved though their keys never arrived, and a name is never freed. SIGHUP did the same. Nothing had been confirmed to those clients, so rule 7 holds.

### Tried, with nothing found

- `plan` against a search of every set of carts, with combined carts, bids and light purses: 1,101 rows in 12 markets, `later` ones included.
- A load nested 16 deep, with 300 traders holding every clue at every level, and eleven kills while they bought more. No confirmed clue or coin was lost. At worst, their buying held up a rival's bid for 1.8 seconds.
- SIGTERM and SIGINT among batches of joins and packs. Every saved change had its reply.
- A bid from a trader whose other connections use up their limit on commands. It waited half a second at most.
- A seller who stops reading through 16,500 sales was paid for all, and told of the missed news.
- Five real minutes of silence. A stranger is dropped, and a trader who listens stays. One who has sent half a line is dropped without a word, which NOTES.md doesn't say.
- `--data` as a folder that holds other files, a new nested folder, an odd name, `-` and an empty word.

I didn't try joins from another address either, since servers here stay on the loopback.
