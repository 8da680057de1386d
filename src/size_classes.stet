// Rounds block sizes up to a few capacities, so that a freed slot fits many later requests.
//
// Up to 128 bytes there's a class for each multiple of 16. After that there are four for each
// doubling: 160, 192, 224, 256, 320 and so on.
import ./shadow { granule }

pub const max_bytes = 1 << 36
pub const count = 125

pub type Bytes = Int where 0 <= it <= max_bytes
pub type Class = u8 where it < count

pub inline fn class_for(size: Bytes) -> Class {
  claim capacity(result) >= size

  granules = (size + granule - 1) / granule
  if granules < small_classes.size { small_classes[granules] } else { find_class(size) }
}

type SmallClasses = List<Class>
  where it.size == 512 and every granules, class in it { capacity(class) >= granules * granule }

const small_classes: SmallClasses = List.filled_by(512, granules => find_class(granules * granule))

inline fn find_class(size: Bytes) -> Class {
  claim capacity(result) >= size

  if size == 0 { return 0 }

  last_granule = (size - 1) / granule
  shift = max(last_granule.bit_width() - 3, 0)
  u8(4 * shift + (last_granule >> shift) + 1)
}

pub inline fn capacity(class: Class) -> Bytes {
  claim result % granule == 0

  capacities[class]
}

// `max_bytes` takes 37 bits, so this is the furthest that a size can be shifted up in 64.
const size_shift = 64 - 37

// A size together with its class, so that each stage needn't work that out again. The size is in
// the top 37 bits and the class in the lowest byte, so that neither needs a mask to read it.
pub type Sized { bits: u64 }
  claim @bits >> size_shift <= max_bytes and @bits % 256 == class_for(Int(@bits >> size_shift))

pub const no_size = Sized { bits: 0 }

pub inline fn Sized.new(size: Bytes) -> Sized {
  claim result.bytes() == size

  Sized { bits: (u64(size) << size_shift) + class_for(size) }
}

pub inline fn Sized.bytes(self) -> Bytes { Int(@bits >> size_shift) }
pub inline fn Sized.class(self) -> Class { u8.wrap(@bits) }

// This is `bytes` for vector code, where a conversion would keep a guard.
pub inline fn Sized.unsigned(self) -> u64 { @bits >> size_shift }

const capacities: List<Bytes> = List.filled_by(count, class => {
  granules = if class <= 8 { class } else { (4 + class % 4) << (class / 4 - 1) }
  granules * granule
})

expect [0, 1, 16, 17, 128, 129, 256, 257].map(size => capacity(class_for(size)))
  == [0, 16, 16, 32, 128, 160, 256, 320]

test "each class serves the sizes from the one below it up to its own capacity" {
  for class in u8(1)..count {
    expect class_for(capacity(class - 1) + 1) == class and class_for(capacity(class)) == class
  }

  expect capacity(count - 1) == max_bytes
}
