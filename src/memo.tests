test "it agrees with a Map as it grows" (step: u32) {
  var memo = Memo(), model = Map<u64, u64>()
  for number in 0..700 {
    key = u64(step) * u64(number % 600)
    expect memo.get_or_make(key, () => u64(number)) == model.get_or_insert(key, u64(number))
  }
}
