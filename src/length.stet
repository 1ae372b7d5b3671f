// A distance that depends on the container's size.

import big { Integer }
import ./requests { ContainerSize }
import ./whole

// It measures `share` times the container's size, plus `pixels`. Both are counted in some fraction
// that its user keeps track of, and either may be negative.
pub data Length { share: Integer, pixels: Integer }

pub fn Length.of_share(take share: Integer) -> Length { Length { share, pixels: whole.zero() } }
pub fn Length.of_pixels(take pixels: Integer) -> Length { Length { share: whole.zero(), pixels } }

// These compare as the lengths do in a very large container.
pub spec fn Length.value(self) -> (Int, Int) { (@share.value(), @pixels.value()) }

pub spec fn Length.at(self, size: ContainerSize) -> Int {
  @share.value() * size.pixels + @pixels.value()
}

// Returns -1, 0 or 1, as this is shorter than `other` in a very large container, the same in every
// container, or longer.
pub fn Length.compare(self, other: Length) -> Int {
  by_share = @share.compare(other.share)
  if by_share != 0 { by_share } else { @pixels.compare(other.pixels) }
}

pub fn Length.plus(self, other: Length) -> Length {
  Length { share: @share.add(other.share), pixels: @pixels.add(other.pixels) }
}

pub fn Length.minus(self, other: Length) -> Length {
  Length { share: @share.sub(other.share), pixels: @pixels.sub(other.pixels) }
}

pub fn Length.times(self, factor: Int) -> Length {
  Length { share: @share.mul_int(factor), pixels: @pixels.mul_int(factor) }
}

// Returns the least whole size of container, from 0 up, at which this isn't negative.
pub fn Length.least_nonnegative_size(self) -> Integer {
  proved require @value() >= (0, 0)
  claim result.value() >= 0
  claim every size: ContainerSize { (@at(size) >= 0) == (size.pixels >= result.value()) }

  if @pixels.sign() >= 0 { return whole.zero() }

  // Rounding a negative number down rounds its size up.
  division = @pixels.div_rem_floor(@share) else panic("a length that's ever negative grows")
  division.quotient.neg()
}
