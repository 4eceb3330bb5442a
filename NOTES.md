# Notes

## Open questions
- **How do a group's priority and a window's combine?** SPEC.md says that the highest-priority
  *window* wins, so a group doesn't shield its windows from those outside it. A group's priority is
  added to each of its windows', as its address is. (QEMU instead compares only siblings.)
- **Who wins a tie?** The window that was mapped last, as a later patch covers an earlier one.
- **Is 2^63 - 1 addresses enough?** An address is an Int from 0 up, so a simulator of a full 64-bit
  space needs one Space for each half.

## Rules that must always hold
1. Each address resolves to the highest-priority enabled window that covers it, or is reported as
   unmapped.
2. A write through one mirror is visible through all the others, and changes no other cell.
3. A write that meets a read-only or unmapped address changes nothing.
4. A bulk read or write does what single ones would do, address by address.
5. A remapping lists every address that now resolves differently, and no others.
6. The addresses listed for a cell are exactly those that reach it.
7. A remapping that's refused changes nothing, and no remapping changes what's stored.
