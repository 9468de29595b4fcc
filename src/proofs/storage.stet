// How storage's volumes, decoded records and last bytes make up one log.
part of storage

pub spec fn bound_entries(volumes: [Volume]) -> [Entry] {
  opaque

  volumes.flat_map(volume => volume.log())
}

// How many records the first `count` volumes have.
pub spec fn bound_by(volumes: [Volume], count: Int) -> Int {
  last = volumes.get(count - 1) else return 0
  last.start.lsn - 1 + last.record_count
}

pub spec fn is_shelved(volumes: [Volume], bound_count: Int) -> Bool {
  opaque

  claim if result {
    bound_entries(volumes).size == bound_count == bound_by(volumes, volumes.size)
  }

  bound_entries(volumes).size == bound_count == bound_by(volumes, volumes.size)
    and every index in 0..volumes.size { is_in_place(volumes, index, bound_entries(volumes)) }
}

pub spec fn is_in_place(volumes: [Volume], index: Int, log: [Entry]) -> Bool {
  volume = volumes.get(index) else return false
  from = bound_by(volumes, index)
  volume.is_readable()
    and volume.start.lsn == from + 1
    and 0 <= from <= from + volume.record_count <= log.size
    and log[from..from + volume.record_count] == volume.log()
}

spec fn last_whole(ending: List<u8>) -> Record? {
  opaque

  if ending.size >= record_size { decode(ending[..record_size]) } else { none }
}

spec fn whole_entries(volumes: [Volume], earlier: List<Entry>, ending: List<u8>) -> [Entry] {
  opaque

  claim bound_entries(volumes).is_prefix_of(result)

  decoded = bound_entries(volumes) + earlier
  if last_whole(ending) is some(last) { decoded + [last.entry] } else { decoded }
}

spec fn ends_legibly(bound_count: Int, earlier_count: Int, ending: List<u8>) -> Bool {
  opaque

  last = last_whole(ending) else return earlier_count == 0 and ending.size <= record_size
  last.lsn == bound_count + earlier_count + 1
    and ending.size <= 2 * record_size
    and decode(ending[record_size..]) is none
}

proof fn shelving_adds_records(volumes: [Volume], bound_count: Int, volume: Volume) {
  spec more = volumes + [volume]
  spec fits = is_shelved(volumes, bound_count)
    and volume.is_readable()
    and volume.start.lsn == bound_count + 1
  claim if fits { is_shelved(more, bound_count + volume.record_count) }
  claim bound_entries(more) == bound_entries(volumes) + volume.log()
}
