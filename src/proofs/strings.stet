part of strings

proof fn ascii_before(bytes: [u8], start: Int, middle: Int, end: Int) {
  require 0 <= start <= middle <= end <= bytes.size
  require every i in start..middle { 0 < bytes[i] < 128 }
  claim if reading.is_string(bytes[middle..end]) { reading.is_string(bytes[start..end]) }
}
