const warning = "* You missed some news.\n"

fn lines_for(texts: [Text]) -> Text { texts.map(text => "* {text}\n").join("") }

test "other traders' sales don't push out my news, or bring a warning" {
  var news = News.new()
  news.announce("Cy has heard this.")
  heard = news.latest()
  public: List<Text> = if each(true, false) {
    ["Cart 1 goes to ann.", "Cart 6 rolls in."]
  } else {
    []
  }

  for text in public { news.announce(text) }
  for n in 1..=1_500 { news.tell("ann", "sale {n}") }

  expect news.since(heard, "cy") == lines_for(public)
}

test "a thousand notices for me all arrive in order, among a rival's sales" {
  var news = News.new()
  texts = List.filled_by(1_000, n => "{n}")
  for n, text in texts {
    if n % 5 < 3 { news.tell("ann", text) } else { news.announce(text) }
    for _ in 0..=n % 2 { news.tell("bob", "a sale") }
  }

  expect news.latest() == 2_500
  expect news.since(0, "ann") == lines_for(texts)
}

test "a seller who falls behind on their own sales is warned once, and hears the latest" {
  var news = News.new()
  texts = List.filled_by(5_000, n => "{n}")
  for text in texts { news.tell("ann", text) }

  expect news.since(0, "ann") == "{warning}{lines_for(texts[4_000..])}"
}
