// Lemmas about a space's cells.

part of mapspace

// Every address that's mapped reaches a cell that exists.
proof fn cells_exist<T: Copy + Owned>(space: Space<T>) {
  claim every address: Int {
    if space.flat.cell_at(address) is some(cell) {
      has_cells(space.arrays, cell.array, cell.index, 1)
    }
  }
}

// A piece's first and last cells exist, and so all of them do.
proof fn piece_exists<T: Copy + Owned>(space: Space<T>, address: Int, piece: Piece) {
  require piece.size > 0
  require every at in address..address + piece.size {
    space.flat.cell_at(at) is some(found)
      and found.array == piece.array
      and found.index == piece.index + at - address
  }

  claim has_cells(space.arrays, piece.array, piece.index, piece.size)

  cells_exist(space)
  prove space.flat.cell_at(address) is some(first) and first.index == piece.index
  prove space.flat.cell_at(address + piece.size - 1) is some(last)
    and last.index == piece.index + piece.size - 1
}

// Writing the first `count` values of a piece one at a time is the same as copying them.
proof fn write_piece<T: Copy + Owned>(
  space: Space<T>,
  address: Int,
  values: [T],
  done: Int,
  piece: Piece,
  count: Int,
  cell: Cell,
) {
  require 0 <= done, 0 <= count, done + count <= values.size
  require every at in address + done..address + done + count {
    space.flat.cell_at(at) is some(found)
      and found.array == piece.array
      and found.index == piece.index + at - address - done
  }

  claim identical(
    space.stored_after(address, values[..done + count], cell),
    if cell.array == piece.array and piece.index <= cell.index < piece.index + count {
      some(values[done + cell.index - piece.index])
    } else {
      space.stored_after(address, values[..done], cell)
    },
  )

  if count > 0 {
    write_piece(space, address, values, done, piece, count - 1, cell)
  }
}
