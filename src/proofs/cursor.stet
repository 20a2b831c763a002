part of cursor

pub spec fn Cursor.place(self) -> Place {
  end: Int? = if @form is :elements { Int(@end) } else { none }
  Place { bytes: @message, order: @order, at: @at, types: @types.codes, end }
}

// Whether this is among the same values as `earlier`, and no further back.
pub spec fn Cursor.has_moved_on(self, earlier: Cursor) -> Bool {
  @place().last() == earlier.place().last()
    and @at >= earlier.at
    and @ceiling.depth == earlier.ceiling.depth
    and (@is_done() or not earlier.is_done())
}
