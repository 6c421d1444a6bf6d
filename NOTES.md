# Notes

## Open questions
- **What do the real sensors call things?** The spec leaves names open, so a reading is `[chamber@32473 artwork="…" humidity="…"]`. 32473 is the enterprise number that's reserved for examples, and the museum may have its own.
- **What is a believable humidity?** Anything from 0 to 100 percent. A narrower band would set aside just the readings that show a chamber has failed.
- **Who may send and read?** The spec has no sign-in, so anyone who can reach a port may use it.
- **How long is history kept?** Forever, and so are the messages that were set aside. Nothing limits how much a sender stores, short of the disk.

## Rules that must always hold
1. A message comes out the same whether it arrives whole, split across reads or packed together with others.
2. An escaped quote, backslash or closing bracket never ends a value early.
3. A reading is filed only under the artwork that its message names, with the sensor's own timestamp.
4. A message with no clear artwork or no believable humidity is never filed. It's set aside with a reason.
5. A message that's set aside doesn't stop the ones after it from being filed.
6. Once I've seen a reading in the history, it's never changed or lost, even if the power fails.
