const warning = "* You missed some news.\n"

fn lines_for(texts: [Text]) -> Text { texts.map(text => "* {text}\n").join("") }

test "other traders' sales don't push out my news, or bring a warning" {
  var news = News.new()
  news.announce("Cy has heard this.")
  heard = news.latest()
  public: List<Text> = if each(true, false) {
    ["Cart 1 goes to ann.", "Cart 6 rolls in."]
  } else {
    []
  }

  for text in public { news.announce(text) }
  for n in 1..=1_500 { news.tell("ann", "sale {n}") }

  expect news.since(heard, "cy") == lines_for(public)
}

test "a thousand notices for me all arrive in order, among a rival's sales" {
  var news = News.new()
  texts = List.filled_by(1_000, n => "{n}")
  for n, text in texts {
    if n % 5 < 3 { news.tell("ann", text) } else { news.announce(text) }
    for _ in 0..=n % 2 { news.tell("bob", "a sale") }
  }

  expect news.latest() == 2_500
  expect news.since(0, "ann") == lines_for(texts)
}

test "a seller who falls behind on their own sales is warned once, and hears the latest" {
  var news = News.new()
  texts = List.filled_by(5_000, n => "{n}")
  for text in texts { news.tell("ann", text) }

  expect news.since(0, "ann") == "{warning}{lines_for(texts[4_000..])}"
}

test "saved news stops growing, however many traders have made sales" {
  var news = News.new()
  for seller in 1..=12 {
    for _ in 1..=1_500 { news.tell(Name("t{seller}"), "a sale") }
  }

  expect news.notices.size() == 12 * 1_001
  texts = List.filled_by(1_002, n => "{n}")
  for text in texts { news.announce(text) }

  // The last seller's notices are still waiting to be cleared, which makes no difference to them.
  expect news.notices.size() > 2 * 1_001
  for name in ["t1", "t12"] {
    expect news.since(0, Name(name)) == "{warning}{lines_for(texts[2..])}"
  }

  news.announce("one more")
  expect news.notices.size() == 1_001
}

type Audience = everyone | ann | bob

// Alone or added together, these land on each side of the limit.
table Burst | size: Int {
  one       | 1
  half      | 500
  nearly    | 999
  full      | 1_000
  flood     | 1_500
}

type Bursts = List<(Audience, Burst)> where it.size <= 8

test "what I hear depends only on the notices that were meant for me" (bursts: Bursts) {
  var news = News.new(), sent = List<(Audience, Text)>()

  // Where a listener may have stopped, in the news and in `sent`.
  var stops = List<(Int, Int)>()
  for (audience, burst) in bursts {
    stops.push((news.latest(), sent.size))
    for _ in 0..burst.size {
      text = "{sent.size}"
      if audience is :everyone { news.announce(text) } else { news.tell(Name(audience.name), text) }
      sent.push((audience, text))
    }
  }

  for (heard, from) in stops {
    for name in ["ann", "bob", "cy"] {
      mine = sent[from..].filter(((to, _)) => to is :everyone or to.name == name)
      latest = lines_for(mine.last_items(1_000).map(((_, text)) => text))
      expect news.since(heard, Name(name))
        == if mine.size > 1_000 { "{warning}{latest}" } else { latest }
    }
  }
}
