part of option_index

proof fn signatures_differ(a: Str, b: Str) {
  require a.size <= max_name_size, Signature.of(a) == Signature.of(b)
  claim a == b

  if a.size <= 8 {
    little_endian_same(a.bytes, b.bytes)
  } else {
    loads_64(a.bytes, 0)
    loads_64(b.bytes, 0)
    loads_64(a.bytes, a.size - 8)
    loads_64(b.bytes, a.size - 8)
    little_endian_same(a.bytes[..8], b.bytes[..8])
    little_endian_same(a.bytes[a.size - 8..], b.bytes[a.size - 8..])
    prove every i in 0..a.size { a.bytes[i] == b.bytes[i] }
  }
}
