// Who may play under each name. The voice takes a name for one witness, so a name has just one
// spelling, and only the holder of its key can use it.
import sha256
import server/store
import ./refusal { refuse }

pub const max_accounts = 10_000

pub type Name = Text
  where 2 <= it.size <= 16 and it.bytes.all(byte => byte is 'a'..='z' | '0'..='9')

data Account { key_hash: [u8; 32] }

pub type Accounts { rows: store.Table<Text, Account> = store.Table(max_rows: max_accounts) }

pub Accounts is store.Tables

pub fn Accounts.new() -> Accounts { Accounts {} }

pub spec fn Accounts.key_hash_of(self, name: Text) -> [u8; 32]? { @rows.row(name)?.key_hash }

pub fn Accounts.check_available(self, name: Name) {
  if @rows.has(name) { fail refuse("That name is taken.") }
  if @rows.size() >= max_accounts { fail refuse("The valley has no room for another driver.") }
}

pub fn Accounts.open(edit self, name: Name, key: Str) {
  claim succeeds == ((old self).key_hash_of(name) is none and (old @rows).size() < 10_000)
  claim if succeeds { @key_hash_of(name) == sha256.sha256(key) }

  @check_available(name)
  @rows.insert(name, Account { key_hash: sha256.sha256(key) })
}

pub fn Accounts.accepts(self, name: Name, key: Str) -> Bool {
  claim result == (@key_hash_of(name) == sha256.sha256(key))

  account = @rows.get(name) else return false
  sha256.constant_time_eq(account.key_hash, sha256.sha256(key))
}
