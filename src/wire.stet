// The D-Bus wire format's limits, byte orders and alignments, and the ways to break its rules.

pub const max_message_size = 1 << 27
pub const max_array_size = 1 << 26
pub const max_signature_size = 255

// The most arrays, structs, dict entries and variants that a value may be inside.
pub const max_depth = 64

// A position that's counted from the start of a message.
pub type Offset = Int where 0 <= it <= max_message_size

pub type Alignment = Int where it == 1 or it == 2 or it == 4 or it == 8

// Why a message or a splice was refused. An Int is an offset in the message that was being read.
pub type Problem = | bad_signature

Problem is Shown {
  fn text(self) -> Text {
    match self {
      :bad_signature => "a type signature is malformed, too long or nested too deeply"
    }
  }
}

// The alignment of a value whose type begins with this code.
pub table alignment_of(code: u8) -> Alignment {
  'n' or 'q'                      => 2
  'b' or 'i' or 'u' or 'h' or 's' or 'o' or 'a' => 4
  'x' or 't' or 'd' or '(' or '{' => 8
  else                            => 1
}

// How many zeros go before a value that would otherwise start at `at`.
pub fn padding(at: Size, alignment: Alignment) -> Int {
  claim 0 <= result < alignment and (at + result) % alignment == 0

  -at & (alignment - 1)
}

// This is why a stretch can be copied whole once its source and destination are in step.
pub proof fn padding_survives_a_move(source: Size, destination: Size, alignment: Alignment) {
  claim (padding(source, alignment) == padding(destination, alignment))
    == ((destination - source) % alignment == 0)
}
