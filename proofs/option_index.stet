part of option_index

proof fn signatures_differ(a: Str, b: Str) {
  require a.size <= max_name_size, Signature.of(a) == Signature.of(b)
  claim a == b
}
