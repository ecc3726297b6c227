// What the market tells players without being asked. A notice is saved in the same change as the
// event that it reports, and each connection reads them at its own speed.
import server/store
import ./terms { Name }

const kept_notices = 1_000

data Notice { to: Name?, text: Text }

// Notices are numbered from 1, with no gaps.
pub type News { notices: store.Table<Int, Notice> = store.Table() }

pub News is store.Tables

pub fn News.new() -> News { News {} }

pub fn News.latest(self) -> Int { @notices.all().reversed().limit(1).keys().first() else 0 }

pub fn News.announce(edit self, text: Str) { @add(Notice { to: none, text }) }

// The news as it would be after one more announcement. This is for claims.
pub fn News.followed_by(self, text: Str) -> News {
  var news = copy self
  news.announce(text)
  news
}

pub fn News.tell(edit self, name: Name, text: Str) { @add(Notice { to: name, text }) }

fn News.add(edit self, notice: Notice) {
  number = @latest() + 1
  @notices.insert(number, notice)
  @notices.remove(number - kept_notices)
}

// Returns the lines for a trader who has heard every notice up to the number `heard`.
pub fn News.since(self, heard: Int, name: Name) -> Text {
  var lines = if @latest() - heard > kept_notices { "* You missed some news.\n" } else { "" }
  for notice in @notices.all().after(heard).values() {
    if notice.to is none or notice.to == name { lines.add("* {notice.text}\n") }
  }

  lines
}

test "someone who falls too far behind is told so" {
  var news = News.new()
  for n in 1..=1_002 { news.announce("{n}") }

  expect news.since(1_000, "ann") == "* 1001\n* 1002\n"
  expect news.since(2, "ann").starts_with("* 3\n")
  expect news.since(1, "ann").starts_with("* You missed some news.\n* 3\n")
}
