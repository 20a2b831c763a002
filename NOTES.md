# Notes

## Open questions
- **Which format?** SPEC.md doesn't name one. Its description (type signatures, routing fields, list lengths, alignment from the start of the message) fits the D-Bus wire format, so that's what this implements, with that format's limits.
- **What is "individual handling"?** Here it's each byte of the result that was worked out and written, and didn't just arrive in a copied stretch: new padding, corrected or new lengths, and new values. Bytes that were only read aren't counted.

## Rules that must always hold
1. The spliced message is byte for byte what encoding the combined values afresh would give.
2. A value that's moved by a multiple of its largest alignment is copied whole.
3. All padding is zero, and every list length is correct, even if the sender's weren't: such input is refused, and never passed on.
4. No input crashes the broker, and no well-formed input is refused.
5. A splice never makes a message that's too long or too deep for its receiver to read.
6. The count of bytes that were handled individually is true.
