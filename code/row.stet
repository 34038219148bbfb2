// Makes the constant rows of bytes that vector code shuffles by and fills with.
pub fn tabulate<n>(byte_at: fn(Size) -> u8) -> [u8; n] {
  var bytes = [u8(0); n]
  for k in 0..n { bytes[k] = byte_at(k) }
  bytes
}
