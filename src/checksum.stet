// The checksum that ends a file which is saved and read whole.
import crc

pub fn append(take body: List<u8>, seed: u32) -> List<u8> {
  body.put_le32(crc.crc32c(seed, body))
  body
}

// Returns what comes before the checksum, or none unless it's intact and had this seed.
pub fn verified_body(stored: [u8], seed: u32) -> [u8]? {
  body = try stored.slice(0, stored.size - 4)
  if stored.load_le32(body.size) != crc.crc32c(seed, body) { return none }
  body
}
