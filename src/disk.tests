fn filled(byte: u8) -> List<u8> { List.filled(sector_size, byte) }

test "two sectors share a content exactly when their bytes are equal" (a: u8, b: u8) {
  var pool = Pool.new()
  first = pool.add(filled(a))
  second = pool.add(filled(b))
  expect (first == second) == (a == b)
  expect (first == blank) == (a == 0)
}

test "a disk reads the bytes that its image names" {
  var pool = Pool.new()
  sevens = pool.add(filled(7))
  nines = pool.add(filled(9))
  image = [nines, blank, sevens]
  expect pool.disk(image).sector(0) == filled(9)
  expect pool.disk(image).read(1, 2) == filled(0) + filled(7)
}
