// What the market tells players without being asked. A notice is saved in the same change as the
// event that it reports, and each connection reads them at its own speed.
import server/store
import ./terms { Name }

const max_waiting = 1_000  // notices for one trader

// For each audience. The extra one shows that a trader has fallen too far behind.
const kept_notices = max_waiting + 1

const max_cleared_at_once = 10_000  // so that one change can't hold up the market

// An audience is a trader's name, or this, which no name can be.
const everyone = ""

data Notice { to: Name?, text: Text }
data NoticeIndexes { audience: store.Index<Text> }

fn Notice.audience(self) -> Text { @to else everyone }

NoticeIndexes is store.Indexes<Int, Notice> {
  fn add_keys(edit self, _number: Int, notice: Notice) { @audience.add(notice.audience()) }
}

// Notices are numbered from 1, in one series whoever they're for.
pub type News { notices: store.Table<Int, Notice, store.InMemory, NoticeIndexes> = store.Table() }

pub News is store.Tables

pub fn News.new() -> News { News {} }

pub fn News.latest(self) -> Int { @notices.all().reversed().limit(1).keys().first() else 0 }

pub fn News.announce(edit self, text: Str) {
  @add(Notice { to: none, text })

  // Public notices count for everyone, so once one is dropped, nobody can hear any that's older.
  if @trim(everyone) is some(dropped) { @clear_before(dropped) }
}

// The news as it would be after one more announcement. This is for claims.
pub fn News.followed_by(self, text: Str) -> News {
  var news = copy self
  news.announce(text)
  news
}

pub fn News.tell(edit self, name: Name, text: Str) {
  @add(Notice { to: name, text })
  _ = @trim(name)
}

fn News.add(edit self, notice: Notice) { @notices.insert(@latest() + 1, notice) }

// If the audience has more notices than are kept, this drops its oldest and returns that number.
fn News.trim(edit self, audience: Str) -> Int? {
  if @notices.count_by(it => it.audience, audience) <= kept_notices { return none }
  oldest = @notices.all_with_key(it => it.audience, audience).limit(1).keys()[0]
  @notices.remove(oldest)
  oldest
}

// Removes earlier notices, whoever they're for. If there are very many, later calls finish the job.
fn News.clear_before(edit self, number: Int) {
  _ = @notices.remove_range(:before(number), max_cleared_at_once)
}

// Returns the lines for a trader who has heard every notice up to the number `heard`.
pub fn News.since(self, heard: Int, name: Name) -> Text {
  var waiting = @sent_to(everyone, heard) + @sent_to(name, heard)
  waiting.sort_by(((number, _)) => number)
  var lines = if waiting.size > max_waiting { "* You missed some news.\n" } else { "" }
  for (_, notice) in waiting.last_items(max_waiting) { lines.add("* {notice.text}\n") }

  lines
}

fn News.sent_to(self, audience: Str, after: Int) -> List<(Int, Notice)> {
  @notices.all_with_key(it => it.audience, audience).after(after).to_list()
}

test "someone who falls too far behind is told so" {
  var news = News.new()
  for n in 1..=1_002 { news.announce("{n}") }

  expect news.since(1_000, "ann") == "* 1001\n* 1002\n"
  expect news.since(2, "ann").starts_with("* 3\n")
  expect news.since(1, "ann").starts_with("* You missed some news.\n* 3\n")
}
