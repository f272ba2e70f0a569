// What happens between a player's commands. It's saved with the change that caused it, and each
// connection sends what it hasn't sent yet, so a slow client delays nobody.
import server/store

// A client that falls further behind than this misses the oldest items.
const items_kept = 50

// No driver can have this name.
const everyone = "*"

pub type News {
  items: store.Table<(Text, Int), Text> = store.Table(),  // by audience, and then by number
  pub readonly latest: Int = 0,
}

pub News is store.Tables

pub fn News.new() -> News { News {} }

pub fn News.tell(edit self, audience: Str, text: Str) {
  @latest += 1
  @items.insert((audience, @latest), text)
  if @items.count_under(audience) > items_kept {
    for oldest in @items.all().under(audience).limit(1).keys() { @items.remove(oldest) }
  }
}

pub fn News.broadcast(edit self, text: Str) { @tell(everyone, "[radio] {text}") }

// Returns the items for this driver that are numbered after `seen`, in order.
pub fn News.since(self, seen: Int, name: Str, has_radio: Bool) -> List<Text> {
  var found = @items.all().under(name).after((name, seen)).to_list()
  if has_radio {
    found.append(@items.all().under(everyone).after((everyone, seen)).to_list())
  }

  found.sorted_by((((_, number), _)) => number).map(((_, text)) => copy text)
}

test "a driver gets their own news and the radio, in order, and nobody else's" {
  var news = News.new()
  news.tell("ann", "one")
  news.broadcast("two")
  news.tell("anna", "secret")
  news.tell("ann", "three")
  expect news.since(0, "ann", true) == ["one", "[radio] two", "three"]
  expect news.since(1, "ann", false) == ["three"] and news.since(news.latest, "ann", true) == []
}

test "a busy radio doesn't push out a driver's own news" {
  var news = News.new()
  news.tell("ann", "yours")
  for i in 0..200 { news.broadcast("{i}") }
  found = news.since(0, "ann", true)
  expect found.size == 51 and found[0] == "yours" and found[1] == "[radio] 150"
}
