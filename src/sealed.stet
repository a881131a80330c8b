// Bytes that end with their own checksum, and the failure for a file that can't be trusted.
import crc

pub data Damaged { file: Text, problem: Text }

pub fn seal(take payload: List<u8>) -> List<u8> {
  payload.put_le32(crc.crc32c(0, payload))
  payload
}

pub fn unseal(block: [u8]) -> [u8]? {
  end = block.size - 4
  checksum = try block.le32(end)
  if crc.crc32c(0, block[..end]) == checksum { block[..end] } else { none }
}

test "a block reads back, unless a byte has changed" (payload: List<u8>, at: u16, flip: u8) {
  var block = seal(payload)
  block[Int(at) % block.size] ^= flip
  if flip == 0 { expect unseal(block) == payload } else { expect unseal(block) is none }
}

expect unseal([1, 2, 3]) is none
