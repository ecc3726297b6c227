// Reads the lines that a signed-in trader sends.
import ./refusal { Refusal }

pub type Query = help | market
pub type Request = query(Query) | quit

// Each command's form, and what it does.
const commands: List<(Text, Text)> = [
  ("market", "see the carts on sale"),
  ("help", "see this again"),
  ("quit", "leave, keeping all that you have"),
]

pub fn help() -> Text {
  var text = ""
  for (form, purpose) in commands { text.add("{form.pad_end(22)}{purpose}\n") }

  "{text}OK"
}

pub fn parse(line: Str) -> Request {
  words = line.words().list()
  match words {
    ["help"] => :query(:help)
    ["market"] => :query(:market)
    ["quit"] => :quit
    else => {
      (form, _) = commands.first_where(((form, _)) => form.words().first() == words.first())
        else fail Refusal.unknown_command
      fail Refusal.usage(form)
    }
  }
}

expect parse("dance") fails Refusal.unknown_command
expect parse("market now") fails Refusal.usage("market")
