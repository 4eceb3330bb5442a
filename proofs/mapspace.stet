// Lemmas about a space's cells.

part of mapspace

// Every cell that an address goes to exists.
proof fn cells_exist<T: Copy + Owned>(space: Space<T>, access: Access) {
  claim every address: Int {
    if space.flat.cell_at(access, address) is some(cell) {
      has_cells(space.arrays, cell.array, cell.index, 1)
    }
  }
}

// A piece's first and last cells exist, and so all of them do. If a plain access may reach it, it's
// an array's, so `no_read` and `no_write` aren't called.
proof fn piece_exists<T: Copy + Owned>(
  space: Space<T>,
  access: Access,
  address: Int,
  piece: Piece,
) {
  require piece.size > 0 and space.flat.has_piece(access, address, piece)
  claim if piece.source is :array(array) { has_cells(space.arrays, array, piece.index, piece.size) }
  claim if space.flat.allows(access, :plain, address) { piece.source is :array(_) }

  cells_exist(space, access)
  prove space.flat.location_at(access, address) is some(first)
    and first.is_at(piece.source, piece.index)
  prove space.flat.location_at(access, address + piece.size - 1) is some(last)
    and last.is_at(piece.source, piece.index + piece.size - 1)
}

// Writing the first `count` values of a piece one at a time is the same as copying them.
proof fn write_piece<T: Copy + Owned>(
  space: Space<T>,
  address: Int,
  values: [T],
  done: Int,
  piece: Piece,
  count: Int,
  cell: Cell,
) {
  require 0 <= done, 0 <= count <= piece.size, done + count <= values.size
  require space.flat.has_piece(:writing, address + done, piece)

  claim identical(
    space.stored_after(address, values[..done + count], cell),
    if piece.source == :array(cell.array) and piece.index <= cell.index < piece.index + count {
      some(values[done + cell.index - piece.index])
    } else {
      space.stored_after(address, values[..done], cell)
    },
  )

  if count > 0 {
    write_piece(space, address, values, done, piece, count - 1, cell)
  }
}
