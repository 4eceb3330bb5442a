// The live accesses, which call the user's code once for each address that goes to a device, in
// ascending order. One that's refused calls nothing and changes nothing.
//
// Even the reads take `edit self`, so that the compiler refuses code that would use the space.

part of mapspace

// Returns the value at an address, or none if it's unmapped.
pub fn Space.get_live(edit self, address: Int, on_read: fn(Register) -> T) -> T? {
  layer = try @flat.layer_at(address)
  match layer.location(:reading, address) {
    :cell(cell) => @arrays[cell.array.index][cell.index]
    :register(register) => on_read(register)
  }
}

pub fn Space.set_live(edit self, address: Int, take value: T, on_write: fn(Register, T))
    fails AccessError {
  layer = @flat.layer_at(address) else fail :unmapped(address)
  if layer.is_read_only { fail :read_only(address) }
  match layer.location(:writing, address) {
    :cell(cell) => @arrays[cell.array.index][cell.index] = value
    :register(register) => on_write(register, value)
  }
}
