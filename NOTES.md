# Notes

## Open questions
- Should `array(id)` refuse an id that the space never handed out, as the remappings do? It has no
  way to fail, so it still panics, and so ends a user's test that gives it a generated `ArrayId`.

## Rules that must always hold
1. Each address resolves to the highest-priority enabled window that covers it, or is reported as
   unmapped.
2. A write that goes to a cell is visible through all its mirrors, and changes no other cell. One
   that goes to a device changes no cell.
3. A refused access reaches no device and changes nothing, and a plain access never reaches one. A
   copy is one access, so if its destination is refused, it reads no device in its source.
4. A bulk read or write does what single ones would do, address by address.
5. An accepted live access calls the user's code exactly once for each address that goes to a
   device, in ascending order of address. A copy does so for its source's reads, and then for its
   destination's writes.
6. A remapping lists every address that now resolves differently, and no others.
7. The addresses listed for a cell or a register are exactly those whose reads or writes are
   directed to it.
8. A remapping that's refused changes nothing, and no remapping changes what's stored.
9. A remapping that's valid is accepted, and changes only the window or group that it names. A bank
   switch leaves alone where a window was told to send its writes.
10. Every cell or register that a window shows or writes to exists, so no access panics halfway.
11. An access, plain or live, takes one binary search, however many windows there are. A copy takes
    one for each of its two ranges.
12. A program that adds the package and uses it as the README says passes the ordinary proof and is
    released, whichever calls it makes. No claim of the package's stops it, and its author copies,
    changes and trusts nothing. Its own claims may be about calls that it never makes.
13. After a copy, the arrays hold what a bulk write of the source's earlier values would have left,
    however the two ranges overlap.
14. A copy fails with the error that its read would give, or if there's none, with the one that its
    write would give. It does so at once, whatever its count.
15. A remapping inside a disabled group, at any depth, isn't slowed by the windows outside it.
16. A user's library can export `AccessError` and `MapError` wherever it could its own error.

## Other rules
- An address is an Int from 0 up, so a space has at most 2^63 - 1 addresses, and a simulator of a
  full 64-bit space needs one Space for each half. A device may have as many registers.
- A read-only window refuses a write. It doesn't pass it to a writable window below.
- Only the window is read-only, so its cells still change through a writable mirror.
- A bulk access or a copy of no cells succeeds at any address. One that runs past the end of the
  space doesn't wrap around: the addresses there are unmapped, as are negative ones.
- A copy of a range onto itself is like any other: it can be refused, and it reaches its devices.
- A window or a group that sticks out of its array, its device, its group or the space is refused,
  not clipped. One of size 0, or with 0 repeats, is accepted and covers nothing.
- The first register for a window's writes is checked as its offset is. So the registers have to
  exist even with 0 repeats, and with size 0 the first may be at most just past the device's last.
- If there are several reasons to refuse a remapping, its `MapError` may be any one of them.
- Only windows repeat. To mirror a group, or to leave gaps between mirrors, map the cells again.
- Moving, enabling or switching a window doesn't change its place in a tie.
- An address counts as affected if another window now wins it, even one that shows the same cell or
  register.
- The id of a removed window or group, or of anything that the group held, is never used again, and
  a remapping of it fails with `:removed`, as does one of a window or group id that was never handed
  out. But `map_all` of no windows succeeds into any group.
- An array or a device keeps its size, and stays for as long as the space does.
