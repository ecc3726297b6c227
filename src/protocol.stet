// Reads the lines that a signed-in trader sends.
import ./caterers { Caterer }
import ./plan
import ./refusal { Refusal }
import ./terms { BoxSize, CartId, CartIds, Price }

pub type Query =
  | help
  | market
  | notebook
  | notebook_page(CartId)
  | tried_load(CartIds)
  | plan
  | clues(CartId?)
  | orders
  | me
  | top

pub type Command =
  | pack(CartId, BoxSize)
  | offer(CartId, BoxSize, Price)
  | withdraw(CartId, BoxSize)
  | buy(CartId, BoxSize, Price)
  | bid(CartId, Price)
  | retract(CartId)
  | combine(CartIds)
  | sell(CartId)
  | deliver(CartId, Caterer)
  | sweep

pub type Request = query(Query) | command(Command) | quit

// Each command's form, and what it does.
const commands: List<(Text, Text)> = [
  ("market", "see the carts on sale"),
  ("orders", "see what the caterers want"),
  ("pack CART BOX", "learn what boxes of 2 to 12 leave over, for twice the size in coins"),
  ("notebook [CART...]", "see your clues and the possible totals, or try 2 to 16 carts together"),
  ("plan", "see the best loads that are sure to fill each caterer's trays"),
  ("clues [CART]", "see the certified clues on offer"),
  ("buy CART BOX COINS", "buy a clue from its cheapest seller, for at most that much"),
  ("offer CART BOX COINS", "sell copies of a clue that you hold"),
  ("withdraw CART BOX", "stop selling it"),
  ("bid CART COINS", "make a sealed bid: the highest wins, and pays the next highest"),
  ("retract CART", "take your bid back"),
  ("combine CART CART...", "tip 2 to 16 of your carts together, for good"),
  ("sell CART", "sell your cart to the grocer, at {terms.grocer_price} coins an egg"),
  ("deliver CART CATERER", "sell it to a caterer, who pays extra if no egg is left over"),
  ("me", "see what you have"),
  ("top", "see who has filled trays with the most eggs"),
  ("sweep", "earn a fresh start, if you're ruined"),
  ("help", "see this again"),
  ("quit", "leave, keeping all that you have"),
]

pub fn help() -> Text {
  var text = """
    Nobody may count a covered cart, but a packer will tell you what it leaves over in
    boxes of one size. Put a few such clues together, bid on the carts that are worth it,
    and combine them into loads that fill a caterer's trays exactly.


    """
  for (form, purpose) in commands { text.add("{form.pad_end(22)}{purpose}\n") }

  """
    {text}
    In `clues`, TOTALS is how many possible totals your notebook has for the cart. AFTER is
    the most that you could have left after buying just that clue, or - if you hold it. If
    the two are equal, the clue would tell you nothing new.

    A plan's `now` loads are of your own carts, and its `later` ones need some that are on
    sale. EGGS is the least that a load could hold. GAIN is the caterer's pay for that, less
    the RESERVES, and less the grocer's pay for the least that your own carts could hold.
    Each cart on sale in a `later` load leaves at least {plan.time_to_deliver.seconds()} seconds before the order does.
    OK
    """
}

pub fn parse(line: Str) -> Request {
  words = line.words().list()
  (form, _) = commands.first_where(((form, _)) => form.words().first() == words.first())
    else fail Refusal.unknown_command
  parse_words(words) else fail Refusal.usage(form)
}

fn parse_words(words: [Str]) -> Request? {
  match words {
    ["market"] => :query(:market)
    ["orders"] => :query(:orders)
    ["pack", cart, box] => :command(:pack(try number(cart), try box_size(box)))
    ["notebook"] => :query(:notebook)
    ["notebook", cart] => :query(:notebook_page(try number(cart)))
    ["notebook", ..] => :query(:tried_load(try cart_ids(words[1..])))
    ["plan"] => :query(:plan)
    ["clues"] => :query(:clues(none))
    ["clues", cart] => :query(:clues(try number(cart)))
    ["buy", cart, box, coins] =>
      :command(:buy(try number(cart), try box_size(box), try price(coins)))
    ["offer", cart, box, coins] =>
      :command(:offer(try number(cart), try box_size(box), try price(coins)))
    ["withdraw", cart, box] => :command(:withdraw(try number(cart), try box_size(box)))
    ["bid", cart, coins] => :command(:bid(try number(cart), try price(coins)))
    ["retract", cart] => :command(:retract(try number(cart)))
    ["combine", ..] => :command(:combine(try cart_ids(words[1..])))
    ["sell", cart] => :command(:sell(try number(cart)))
    ["deliver", cart, caterer] =>
      :command(:deliver(try number(cart), Caterer.from_name(caterer) else fail Refusal.no_order))
    ["me"] => :query(:me)
    ["top"] => :query(:top)
    ["sweep"] => :command(:sweep)
    ["help"] => :query(:help)
    ["quit"] => :quit
    else => none
  }
}

fn number(word: Str) -> Size? { Size.of(try word.to_int()) }

fn cart_ids(words: [Str]) -> CartIds? {
  var ids = List<CartId>()
  for word in words { ids.push(try number(word)) }

  CartIds.of(ids)
}

fn box_size(word: Str) -> BoxSize? { BoxSize.of(try number(word)) else fail Refusal.no_such_box }

fn price(word: Str) -> Price? {
  // **Amounts.** What's read is just the number that was written, plainly or as a reply writes it.
  claim if succeeds and result is some(coins) {
    word.to_int() == coins or word == coins.with_commas()
  }

  amount = try number(word.replace(",", ""))
  if word.contains(",") and word != amount.with_commas() { return none }
  Price.of(amount) else fail Refusal.no_such_price
}

expect ["notebook [CART...]", "\nplan ", "combine CART CART..."].all(form => help().contains(form))
expect ["TOTALS is", "AFTER is"].all(column => help().contains(column))
expect help().contains("at least 15 seconds before the order")
expect parse("dance") fails Refusal.unknown_command
expect parse("market now") fails Refusal.usage("market")
expect parse("bid 1 1000001") fails Refusal.no_such_price
