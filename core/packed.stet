// A list of numbers, each stored in only as many bits as the largest in its block of 64 needs. So
// the long link of a goalie's shift widens one block, and not the whole list.

import ./bit_string { low_bits }

const block_size = 64

// With these zeros at the end, any number can be read by a single 64-bit load.
const spare_bytes = 8

// A number starts up to 7 bits into a byte, which leaves 57 bits of that load.
type Width = Int where 0 <= it <= 57

// A block's offset in bytes and its width, in one word.
type Header { bits: Int }

fn Header.new(offset: Size, width: Width) -> Header { Header { bits: (offset << 6) | width } }

inline fn Header.offset(self) -> Int { @bits >> 6 }

inline fn Header.width(self) -> Int { @bits & 63 }

pub type Packed { headers: List<Header>, bytes: List<u8>, pub readonly size: Size }

pub fn Packed.new() -> Packed {
  Packed { headers: [], bytes: List.filled(spare_bytes, u8(0)), size: 0 }
}

pub inline fn Packed.get(self, index: Size) -> Size {
  require index < @size

  header = @headers[index / block_size]
  bit = (index % block_size) * header.width()
  Int(low_bits(@bytes.load_le64(header.offset() + (bit >> 3)) >> (bit & 7), header.width()))
}

pub fn Packed.extend(edit self, values: [Size]) {
  var done = 0
  while done < values.size {
    // A last block that isn't full is written again, since the new values may widen it.
    var block: [Size; block_size] = [0; block_size]
    kept = @size % block_size
    for i in 0..kept { block[i] = @get(@size - kept + i) }
    if kept > 0 { @drop_last_block() }

    added = min(block_size - kept, values.size - done)
    block[kept..kept + added].copy_from(values[done..done + added])
    @push_block(block)
    @size += added
    done += added
  }
}

fn Packed.drop_last_block(edit self) {
  header = @headers.pop() else panic("a list with values has a block")
  @bytes.truncate(header.offset())
  @bytes.grow_by(spare_bytes, 0)
}

fn Packed.push_block(edit self, block: [Size; block_size]) {
  var largest = 0
  for value in block { largest = max(largest, value) }
  width = u64(largest).bit_width()

  @bytes.truncate(@bytes.size - spare_bytes)
  @headers.push(Header(@bytes.size, width))

  // 64 values fill a whole number of words, so none is pending at the end.
  var pending = u64(0), pending_bits = 0
  for value in block {
    pending |= u64(value) <<% pending_bits
    pending_bits += width
    if pending_bits >= 64 {
      @bytes.put_le64(pending)
      pending_bits -= 64
      pending = u64(value) >> (width - pending_bits)
    }
  }

  @bytes.grow_by(spare_bytes, 0)
}

pub fn Packed.size_in_bytes(self) -> Int { 8 * @headers.size + @bytes.size }
