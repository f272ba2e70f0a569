// What happens between a player's commands. It appears with the change that caused it, and each
// connection sends what it hasn't sent yet, so a slow client delays nobody.
import server/store
import ./evidence { Minute }

// A client that falls further behind than this misses the oldest items.
const items_kept = 50

// Nobody reads the news for a driver who has left, so an item is dropped once it's this old.
const minutes_kept = 360

// No driver can have this name.
const everyone = "*"

data Notice { text: Text, at: Minute }

data NoticeIndexes { at: store.Index<Int> }

NoticeIndexes is store.Indexes<(Text, Int), Notice> {
  fn add_keys(edit self, _key: (Text, Int), notice: Notice) { @at.add(notice.at) }
}

pub type News {
  // By audience, and then by number. It isn't saved, since news from before a login is never shown.
  notices: store.Table<(Text, Int), Notice, store.Unsaved, NoticeIndexes> = store.Table(),
  pub readonly latest: Int = 0,
}

pub News is store.Tables { removed = ["items"] }

pub fn News.new() -> News { News {} }

pub fn News.tell(edit self, audience: Str, text: Str, now: Minute) {
  @latest += 1
  @notices.insert((audience, @latest), Notice { text, at: now })
  if @notices.count_under(audience) > items_kept {
    for oldest in @notices.all().under(audience).limit(1).keys() { @notices.remove(oldest) }
  }
}

pub fn News.broadcast(edit self, text: Str, now: Minute) { @tell(everyone, "[radio] {text}", now) }

pub fn News.forget_old(edit self, now: Minute) {
  _ = @notices.remove_range_by(it => it.at, :before(now + 1 - minutes_kept))
}

// Returns the items for this driver that are numbered after `seen`, in order.
pub fn News.since(self, seen: Int, name: Str, has_radio: Bool) -> List<Text> {
  var found = @notices.all().under(name).after((name, seen)).to_list()
  if has_radio {
    found.append(@notices.all().under(everyone).after((everyone, seen)).to_list())
  }

  found.sorted_by((((_, number), _)) => number).map(((_, notice)) => copy notice.text)
}

test "a driver gets their own news and the radio, in order, and nobody else's" {
  var news = News.new()
  news.tell("ann", "one", 0)
  news.broadcast("two", 0)
  news.tell("anna", "secret", 0)
  news.tell("ann", "three", 0)
  expect news.since(0, "ann", true) == ["one", "[radio] two", "three"]
  expect news.since(1, "ann", false) == ["three"] and news.since(news.latest, "ann", true) == []
}

test "a busy radio doesn't push out a driver's own news" {
  var news = News.new()
  news.tell("ann", "yours", 0)
  for i in 0..200 { news.broadcast("{i}", 0) }
  found = news.since(0, "ann", true)
  expect found.size == 51 and found[0] == "yours" and found[1] == "[radio] 150"
}
