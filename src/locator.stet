// With --addresses, this turns each store in a batch into the write that it stands for. The later
// stages can't tell it from any other write, and pass over a store that has no block.
import ./addresses { AddressMap, AddressRange, Miss }
import ./faults { Stop }
import ./scanner { Batch, OwnedStore }
import ./shapes { alloc_tag, free_tag, store_tag }
import ./size_classes { Bytes }
import ./trace { Address }

pub data MissedStore { line: Size, address: Address, length: u64, miss: Miss }

// What the later stages won't find in a batch. `stop` is at the line after its last.
pub data Leftovers { stores: List<MissedStore> = [], stop: Stop? = none }

pub type Locator {
  pub readonly map: AddressMap,
  lines: Size = 0,
  owned: List<OwnedStore> = [],  // This is scratch space for one batch.
}

pub fn Locator.new(range: AddressRange, red_zone: Bytes) -> Locator {
  Locator { map: AddressMap.new(range, red_zone) }
}

// Cuts the batch at an allocation that the map refuses, after which the locator is of no more use.
// This replaces what `out` held.
pub fn Locator.locate(edit self, edit batch: Batch, edit out: Leftovers) {
  @owned.clear()
  out.stores.clear()
  out.stop = none
  for row in 0..batch.rows.size {
    @take_line(batch, row, edit out.stores) catch problem {
      out.stop = Stop { line: @lines + row + 1, problem }
      batch.cut_at(row)
      break
    }
  }

  batch.replace_stores(@owned)
  @lines += batch.rows.size
}

fn Locator.take_line(edit self, batch: Batch, row: Size, edit missed: List<MissedStore>) {
  (tag, line) = (batch.tags[row], @lines + row + 1)
  (address, size) = (batch.rows[row].id(), batch.rows[row].size())
  if tag == store_tag {
    match @map.target(address, size) {
      :block(id, offset) => @owned.push(OwnedStore { row: u32(row), id, offset, length: size })
      :missed(miss) => missed.push(MissedStore { line, address, length: size, miss })
    }
  } else if tag == free_tag {
    @map.free(address)
  } else if tag >= alloc_tag {
    @map.allocate(address, size, line)
  }
}
