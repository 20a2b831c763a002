# Notes

## Open questions
- **Can descriptors clash in a splice that keeps its body?** The rules for descriptors refuse any splice with two `:values` parts that hold one, and also say that a splice that keeps its body doesn't check descriptors. Those disagree when two new header fields each hold one. Today that's refused, as the safer choice, and renumbering by 0 lets it through.
- **May a value be slower to move if it was taken from beside a descriptor?** Descriptors are meant to cost nothing for values that have none. That holds if they were parsed without any. But parsing only records that there's a descriptor somewhere, so a value with variants that `items()`, `inside()` or `field()` takes from beside one is read again when it's moved (README.md has the time). Avoiding that would take a list of positions, and a `Values` owns no memory.

## Rules that must always hold
1. The spliced message is byte for byte what encoding the combined values afresh would give.
2. A value that's moved by a multiple of its largest alignment is copied whole, unless its byte order has to change. Each descriptor that's renumbered is then rewritten.
3. All padding is zero, and every list length is correct, even if the sender's weren't: such input is refused, and never passed on.
4. No input crashes the broker, and no well-formed input is refused.
5. A splice never makes a message that's too long or too deep for its receiver to read.
6. The count of bytes that were handled individually is true.
7. Renumbering changes every descriptor and nothing else.
8. A body that's spliced in never names a descriptor that its header doesn't declare.
9. No spliced message has a misspelled name, or lacks a field that its kind needs.

## Other rules
- The format is D-Bus, and the limits are its own: 128 MiB for a message, 64 MiB for an array, 255 codes, 32 nested arrays and 32 nested structs for a signature, and 64 containers around a value. An empty array doesn't count as a level. A move that grows an array past its limit is refused.
- A value's largest alignment includes what's in its variants, and the element type of an empty array.
- A byte is handled if it was written individually, and didn't just arrive in a copied stretch. Bytes that were only read aren't counted.
- The padding in front of a moved value isn't part of it. It's written afresh, and counts as handled.
- Values in the other byte order take the same stretches as they would in their own. Their numbers and lengths of two or more bytes count as handled, once each. Their text, single bytes and unchanged padding don't.
- A spliced message keeps its byte order. `join` writes little-endian unless it's told otherwise.
- The fields that are kept stay in their order, including unknown ones. Those that are set follow in the order given, and replace every field with the same code. Removing a field that isn't there does nothing. Two changes to one field are refused.
- `:remove_unknown` drops only the fields from code 10 up that the message came with. It isn't a change to any one field, so it can be given twice, and fields that the same splice sets are still added, wherever it is among the changes. Without it, unknown fields are kept, whatever their type.
- The signature field follows the body, and a caller can't change it. If the body's types change it goes last, or is left out for an empty body.
- A header is refused if its version isn't 1, if its kind, serial or a field's code is 0, or if one of the fields 1 to 9 is repeated or has the wrong type.
- It's also refused if its `reply_serial` is 0, if a name is misspelled, or if it lacks a field that its kind needs. That holds for parsing and for a splice's result, and the problem is `:bad_field` with the field's code. A name that isn't even a string, such as one with a NUL, is `:bad_value` when it's parsed and `:bad_text` when it's set.
- A name has at most 255 bytes. An element is one or more ASCII letters, digits or underscores, and doesn't begin with a digit. `member` is one element, and `interface` and `error_name` are two or more, joined by dots. So are `destination` and `sender`, which may also hold hyphens. Those two may begin with a colon, and then their elements may begin with digits.
- A call needs `path` and `member`, a return needs `reply_serial`, an error needs `error_name` and `reply_serial`, and a signal needs `path`, `interface` and `member`. Other kinds need nothing.
- `:renumbered` takes the same stretches as `:values`. Each descriptor that changes counts as 4 handled bytes, once, even if it's also reversed. A sum above 4,294,967,295 is refused.
- At most one `:values` part of a join or a splice may hold a descriptor, counting those in new containers and new header fields. An empty array holds none.
- A new body's descriptors have to be below the result's `unix_fds`, which is 0 if it's absent. A splice never sets that field by itself. Descriptors in header fields, in a body that's kept and in a message that's parsed aren't compared with it.
- A dict entry can be moved only into an array.
