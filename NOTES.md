# Notes

## Open questions
- **Which format?** SPEC.md doesn't name one. Its description (type signatures, routing fields, list lengths, alignment from the start of the message) fits the D-Bus wire format, so that's what this implements, with that format's limits.
- **What is "individual handling"?** Here it's each byte of the result that was worked out and written, and didn't just arrive in a copied stretch: new padding, corrected or new lengths, new values, and numbers whose byte order was changed. Bytes that were only read aren't counted.
- **Should combining bodies that hold file descriptors be refused?** Today it succeeds. Two bodies that each hold descriptor 0 give 0 and 0, and `unix_fds` stays 1, so the receiver gets the first one twice. Renumbering them would mean that such values aren't copied whole.
- **Should a header get more checks?** Today a splice passes on a misspelled name, a `reply_serial` of 0 and a field 10 that isn't a path, all of which libdbus refuses. It also keeps unknown fields, so a client could forge one that its receiver trusts, unless the broker removes it.
- **Does an empty array count as a level?** Here and in libdbus it doesn't, so one can be inside 64 containers. GLib counts it and its element type, and refuses such a message. Counting it here would refuse some input that libdbus accepts.
- **Does descending into deep values have to be fast?** Today `items()` and `inside()` may read a value again at each level (README.md has the times). Finding seams only when a value is moved would avoid most of that, but would change what a `Values` holds, and its proofs.

## Rules that must always hold
1. The spliced message is byte for byte what encoding the combined values afresh would give.
2. A value that's moved by a multiple of its largest alignment is copied whole, unless its byte order has to change.
3. All padding is zero, and every list length is correct, even if the sender's weren't: such input is refused, and never passed on.
4. No input crashes the broker, and no well-formed input is refused.
5. A splice never makes a message that's too long or too deep for its receiver to read.
6. The count of bytes that were handled individually is true.

## Other rules
- The limits are the format's: 128 MiB for a message, 64 MiB for an array, 255 codes, 32 nested arrays and 32 nested structs for a signature, and 64 containers around a value. A move that grows an array past its limit is refused.
- A value's largest alignment includes what's in its variants, and the element type of an empty array.
- The padding in front of a moved value isn't part of it. It's written afresh, and counts as handled.
- Values in the other byte order take the same stretches as they would in their own. Their numbers and lengths of two or more bytes count as handled, once each. Their text, single bytes and unchanged padding don't.
- A spliced message keeps its byte order. `join` writes little-endian unless it's told otherwise.
- The fields that are kept stay in their order, including unknown ones. Those that are set follow in the order given, and replace every field with the same code. Removing a field that isn't there does nothing. Two changes to one field are refused.
- The signature field follows the body, and a caller can't change it. If the body's types change it goes last, or is left out for an empty body.
- A header is refused if its version isn't 1, if its kind, serial or a field's code is 0, or if one of the fields 1 to 9 is repeated or has the wrong type. Which fields a kind of message needs, and how names are spelled, is left to the broker.
- A file descriptor (`h`) is moved as the index that it is. A broker that combines bodies has to combine their descriptors, renumber them and set `unix_fds` itself.
- A dict entry can be moved only into an array.
