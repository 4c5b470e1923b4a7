// Divides some memory among those who ask for it.
must only panic explicitly

// Each holder has a number, and a share in bytes.
pub type Budget { pub readonly capacity: Size, shares: Map<Int, Size>, pub readonly used: Size }
  claim @used == @shares.values().sum()

pub fn Budget.new(capacity: Size) -> Budget { Budget { capacity, shares: Map(), used: 0 } }

pub fn Budget.share_of(self, holder: Int) -> Size { @shares.get(holder) else 0 }

// Returns false if there's no room. A share has to leave as much again free, or an eighth of the
// budget if that's less, so that a crowd of large shares doesn't shut out a small one.
pub fn Budget.resize(edit self, holder: Int, bytes: Size) -> Bool {
  claim @capacity == old @capacity
  claim @share_of(holder) == if result { bytes } else { (old self).share_of(holder) }
  claim every other: Int {
    if other != holder { @share_of(other) == (old self).share_of(other) }
  }

  // Only a holder who is alone can take the total over the capacity.
  claim if @used > old @used { @used <= @capacity or @used == @share_of(holder) }

  // A holder who is alone is never refused, and nor is one who leaves an eighth free.
  claim if old @used == (old self).share_of(holder) { result }
  claim if old @used - (old self).share_of(holder) + bytes <= @capacity * 7 / 8 { result }

  held = @share_of(holder)
  others = @used - held
  fits = others + bytes + min(bytes, @capacity / 8) <= @capacity
  if bytes > held and others > 0 and not fits { return false }
  if bytes == 0 { @shares.swap_remove(holder) } else { @shares[holder] = bytes }
  @used = others + bytes
  true
}
