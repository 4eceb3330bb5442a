# Notes

## Rules that must always hold
An access is a read, a write or a copy, and is plain or live.

1. Each address resolves to the highest-priority enabled window that covers it, or is reported as
   unmapped.
2. A write that goes to a cell is visible through all its mirrors, and changes no other cell. One
   that goes to a device changes no cell.
3. A bulk read or write does what single ones would do, address by address. A copy does what a bulk
   read of its source and then a bulk write of those values would, however the two ranges overlap.
4. A refused access reaches no device and changes nothing. It fails at once, whatever its count. So
   a copy whose destination is refused doesn't read its source, though if both of its ranges are
   refused, it fails with its read's error.
5. A plain access never reaches a device. An accepted live one calls the user's code exactly once
   for each address that goes to a device, in ascending order of address, and with all of a copy's
   reads before its writes.
6. An access takes one binary search for each of its ranges, however many windows there are.
7. Every cell or register that a window shows or writes to exists, so no access panics halfway.
8. The addresses listed for a cell or a register are exactly those whose reads or writes are
   directed to it.
9. A remapping that's valid is accepted, and changes only the window or group that it names. One
   that's refused changes nothing. No remapping changes what's stored, or where a window was told to
   send its writes.
10. A remapping lists every address that now resolves differently, and no others.
11. A remapping inside a disabled group, at any depth, isn't slowed by the windows outside it.
12. A program that adds the package and uses it as the README says passes the ordinary proof and is
    released, whichever calls it makes. No claim of the package's stops it, and its author copies,
    changes and trusts nothing. Its own claims may be about calls that it never makes. If it's a
    library, it can export `AccessError` and `MapError` wherever it could its own error.

## Other rules
- An address is an Int from 0 up, so a space has at most 2^63 - 1 addresses, and a simulator of a
  full 64-bit space needs one Space for each half. A device may have as many registers.
- A read-only window refuses a write, and doesn't pass it to a writable window below. Only the
  window is read-only, so its cells still change through a writable mirror.
- An access of no cells succeeds at any address. One that runs past the end of the space doesn't
  wrap around: the addresses there are unmapped, as are negative ones.
- A copy of a range onto itself is like any other: it can be refused, and it reaches its devices.
- A window or a group of size 0, or a window with 0 repeats, is accepted and covers nothing.
- The first register for a window's writes is checked as its offset is. So the registers have to
  exist even with 0 repeats, and with size 0 the first may be at most just past the device's last.
- If there are several reasons to refuse a remapping, its `MapError` may be any one of them.
- Only windows repeat. To mirror a group, or to leave gaps between mirrors, map the cells again.
- Moving, enabling or switching a window doesn't change its place in a tie.
- An address counts as affected if another window now wins it, even one that shows the same cell or
  register.
- The id of a removed window or group, or of anything that the group held, is never used again, and
  a remapping of it fails with `:removed`. But `map_all` of no windows succeeds into any group.
- An array or a device keeps its size, and stays for as long as the space does.
