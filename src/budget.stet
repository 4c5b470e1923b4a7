// Divides some memory among those who ask for it.
must only panic explicitly

// How much one holder has.
pub data Share { bytes: Size = 0, is_small: Bool = false }

pub fn Share.large(self) -> Size {
  if @is_small { 0 } else { @bytes }
}

pub fn Share.small(self) -> Size {
  if @is_small { @bytes } else { 0 }
}

// Each holder has a number, and a share. Small shares come out of the reserve until that's used up,
// and all the rest comes out of the capacity.
pub type Budget {
  pub readonly capacity: Size,
  pub readonly reserve: Size,
  shares: Map<Int, Share> = Map(),
  pub readonly large: Int = 0,
  pub readonly small: Int = 0,
}
  claim @large == @shares.values().sum(share => share.large())
  claim @small == @shares.values().sum(share => share.small())
  claim @large + max(@small - @reserve, 0) <= Size.largest()

pub fn Budget.new(capacity: Size, reserve: Size = 0) -> Budget { Budget { capacity, reserve } }

pub fn Budget.share_of(self, holder: Int) -> Share { @shares.get(holder) else Share {} }

// How much of the capacity is in use.
pub spec fn Budget.used(self) -> Int { @large + max(@small - @reserve, 0) }

// Returns false if there's no room. A share has to leave as much again free, or an eighth of the
// capacity if that's less, so that a crowd of large shares doesn't shut out a smaller one.
pub fn Budget.resize(edit self, holder: Int, share: Share) -> Bool {
  spec before = (old self).share_of(holder)
  spec others_large = old @large - before.large()
  spec others_small = old @small - before.small()
  spec is_alone = others_large == 0 and others_small <= old @reserve

  claim @capacity == old @capacity and @reserve == old @reserve
  claim if result { @share_of(holder).bytes == share.bytes } else { @share_of(holder) == before }
  claim if result and share.bytes > 0 { @share_of(holder) == share }
  claim every other: Int {
    if other != holder { @share_of(other) == (old self).share_of(other) }
  }

  // Only a holder who is alone, apart from the reserve, can take the total over the capacity.
  claim if @used() > (old self).used() { @used() <= @capacity or is_alone }

  // Such a holder is never refused, and nor is one who leaves an eighth free.
  claim if is_alone { result }
  claim result
    or others_large + share.large() + max(others_small + share.small() - @reserve, 0)
      > @capacity * 7 / 8

  // However much the large shares hold, they never shut out a small one.
  claim if share.is_small and others_small + share.bytes <= @reserve { result }

  held = @share_of(holder)
  large = @large - held.large()
  small = @small - held.small()
  others = past_reserve(large, small, @reserve)
  used = past_reserve(large + share.large(), small + share.small(), @reserve)
  fits = used + min(share.bytes, @capacity / 8) <= @capacity
  if used > past_reserve(@large, @small, @reserve) and others > 0 and not fits { return false }
  if share.bytes == 0 { @shares.swap_remove(holder) } else { @shares[holder] = share }
  @large = large + share.large()
  @small = small + share.small()
  true
}

inline fn past_reserve(large: Int, small: Int, reserve: Size) -> Int {
  large + max(small - reserve, 0)
}
