// A CRC is linear, so inverting a record's last bytes changes it by an amount that depends only on
// how many there are. A smudge inverts the stored checksum too, and no such amount makes up for it.
part of record

const polynomial: u32 = 0x82f6_3b78

spec fn register(bytes: [u8], count: Int) -> u32 {
  require count <= bytes.size

  crc.Crc.register_after(0xffff_ffff, polynomial, bytes, count)
}

spec fn difference(inverted_count: Int) -> u32 {
  decreases inverted_count

  if inverted_count <= 0 { return 0 }
  crc.Crc.shift_bits(difference(inverted_count - 1) ^ 0xff, polynomial, 8)
}

proof fn smudge_shifts_register(whole: [u8], smudged: [u8], kept: Int, count: Int) {
  require is_smudge(whole, smudged, kept), 0 <= kept, 0 <= count <= whole.size
  decreases count
  claim register(smudged, count) == register(whole, count) ^ difference(count - kept)

  if count > 0 {
    smudge_shifts_register(whole, smudged, kept, count - 1)
    if count > kept {
      fed = register(whole, count - 1) ^ u32(whole[count - 1])
      extra = difference(count - 1 - kept) ^ 0xff
      prove register(smudged, count - 1) ^ u32(smudged[count - 1]) == fed ^ extra
      crc.shift_bits_xor(fed, extra, polynomial, 8)
    }
  }
}

proof fn no_smudge_inverts_register(count: Int) {
  require 0 < count <= checksum_at
  claim difference(count) != 0xffff_ffff
}
