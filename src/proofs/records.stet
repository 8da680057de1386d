// Says how a table looks while it's rehashed.
part of records

spec fn unmoved(records: [Record], old_buckets: Int) -> Int {
  records.count(record => record.link.buckets == old_buckets)
}

// Whether each record is in its new chain, or still in an old one from `first` on.
spec fn is_rehashing(
  records: [Record],
  heads: [Handle],
  salt: u64,
  old_heads: [Handle],
  first: Int,
) -> Bool {
  0 <= first
    and 2 <= old_heads.size < heads.size <= 1 << 56
    and are_chained(records)
    and (every bucket, head in heads { is_first(records, head, heads.size, bucket, 1 << 63) })
    and (every bucket in first..old_heads.size {
      is_first(records, old_heads[bucket], old_heads.size, bucket, 1 << 63)
    })
    and every record in records {
      record.link.buckets == 0
        or (record.link.buckets == old_heads.size and first <= record.link.bucket < old_heads.size)
        or (record.is_hashed(salt, heads.size)
          and record.link.rank < -unmoved(records, old_heads.size))
    }
}
