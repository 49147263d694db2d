// The pair solver's hash table. Its keys are the low words of residues, and it gives the indexes at
// which one appears in `keys`, from the last to the first.

// A link is one more than an index, and 0 ends a chain. Call `link_keys` after changing `keys`.
pub type ResidueTable {
  pub keys: List<u64> = [],
  heads: List<u32> = [],
  links: List<u32> = [],
  shift: Shift = 63,
}

type Shift = Int where 0 <= it < 64

pub fn ResidueTable.new() -> ResidueTable { ResidueTable {} }

pub spec fn ResidueTable.is_linked(self) -> Bool {
  opaque

  @keys.size <= @links.size
    and every slot, head in @heads { is_link(@keys, @shift, head, slot, @keys.size) }
    and every at, key in @keys { is_link(@keys, @shift, @links[at], bucket(key, @shift), at) }
}

// The link leads to the last key before `end` that's in this bucket, or is 0 if there's none.
spec fn is_link(keys: [u64], shift: Shift, link: Int, slot: Int, end: Int) -> Bool {
  0 <= link <= end <= keys.size
    and (link == 0 or bucket(keys[link - 1], shift) == slot)
    and every i in link..end { bucket(keys[i], shift) != slot }
}

// Most lookups miss, and they're only quick if most buckets are empty.
const spare_hash_bits = 3

pub fn ResidueTable.link_keys(edit self) {
  claim @is_linked() and @keys == old @keys

  hash_bits = u64(@keys.size).bit_width() + spare_hash_bits
  @shift = 64 - hash_bits
  @heads.clear()
  @heads.grow_to(1 << hash_bits, 0)
  @links.grow_to(@keys.size, 0)

  for at, key in @keys {
    invariant every slot, link in @heads { is_link(@keys, @shift, link, slot, at) }

    edit head = @heads[bucket(key, @shift)]
    @links[at] = head
    head = u32(at + 1)
  }
}

inline fn bucket(key: u64, shift: Shift) -> u64 { (key *% 0x9e37_79b9_7f4a_7c15) >> shift }

// Returns the link to the last place that has this key.
pub inline fn ResidueTable.last_link_to(self, key: u64) -> Size {
  proved require @is_linked()
  claim is_last_before(@keys, key, result, @keys.size)

  @follow(@heads[bucket(key, @shift)], key)
}

// Returns the link to the last place before `at` that has the same key.
pub inline fn ResidueTable.link_before(self, at: Size) -> Size {
  proved require @is_linked()
  claim at < @keys.size and is_last_before(@keys, @keys[at], result, at)

  @follow(@links[at], @keys[at])
}

pub spec fn is_last_before(keys: [u64], key: u64, link: Int, end: Int) -> Bool {
  0 <= link <= end <= keys.size
    and (link == 0 or keys[link - 1] == key)
    and every i in link..end { keys[i] != key }
}

inline fn ResidueTable.follow(self, start: u32, key: u64) -> Size {
  proved require @is_linked() and is_link(@keys, @shift, start, bucket(key, @shift), start)
  claim is_last_before(@keys, key, result, start)

  var link = start
  while link != 0 and @keys[link - 1] != key {
    invariant link <= start and every i in link..start { @keys[i] != key }

    link = @links[link - 1]
  }

  link
}
