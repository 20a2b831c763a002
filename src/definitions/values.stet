// What the claims mean by the values that a `Values` holds, and by where they are.

part of values

// What the values are, as they're read from their message by the format's rules.
internal spec fn Values.pieces(self) -> List<Piece> {
  read_until(@message, @order, @layout.start, @layout.end, @signature) else []
}

// Where they start, and their types.
internal spec fn Values.place(self) -> Place {
  end: Int? = if @form is :elements { Int(@layout.end) } else { none }
  Place { bytes: @message, order: @order, at: @layout.start, types: @signature, end }
}

// Whether they're all of the values at this place, which has at least one.
internal spec fn Values.are_those_at(self, place: Place) -> Bool {
  place.types.size > 0
    and @place() == Place { ..place, at: aligned(place.at, alignment_for(place.types[0])) }
    and @pieces() == place.pieces()
}

// How many times they go through their signature. For an array's elements, that's their number.
internal spec fn Values.rounds(self) -> Int {
  reading.count_until(@message, @order, @layout.start, @layout.end, @signature)
}

// Whether these are one value for each of the types, which fill `message` from `start` to its end.
internal spec fn Values.are_all_of(
  self,
  signature: [u8],
  message: [u8],
  start: Int,
  order: Order,
) -> Bool {
  0 <= start <= message.size
    and @signature == signature
    and @order == order
    and @message == message
    and @form is :series
    and @layout.end == message.size
    and @layout.start
      == (if signature.size == 0 { start } else { aligned(start, alignment_for(signature[0])) })
    and read_values(message, order, start, signature)
      == reading.Reading { pieces: @pieces(), end: message.size }
}
