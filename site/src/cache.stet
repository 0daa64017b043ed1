// Keeps a value that's slow to make, for as long as its key stays the same.

pub type Cache<K, V> { entry: (K, V)? = none }

pub fn Cache.new<K, V>() -> Cache<K, V> { Cache {} }

pub fn Cache.refresh<K: Equal, V>(edit self, take key: K, make: fn() -> V) {
  if @entry is some((kept, _)) and kept == key { return }
  @entry = (key, make())
}

pub fn Cache.value<K, V>(self) -> read V {
  (_, value) = @entry else panic("a cache is refreshed before it's read")
  value
}

test "a value is made again only when its key changes" {
  var cache = Cache<Int, Text>.new()
  cache.refresh(1, () => "first")
  cache.refresh(1, () => "ignored")
  expect cache.value() == "first"
  cache.refresh(2, () => "second")
  expect cache.value() == "second"
}
