// The many ways to type the same orders.

// An order that's never refused, and how it was typed.
pub data Typed { order: u8, is_shouted: Bool, is_padded: Bool, ending: Ending }

pub type Ending = semicolon | lf | crlf | blank_line | comment(List<u8>) | comment_with_number

pub fn Ending.bytes(self) -> List<u8> {
  match self {
    :semicolon => concat([";"])
    :lf => concat(["\n"])
    :crlf => concat(["\r\n"])
    :blank_line => concat(["\n\n"])
    :comment(bytes) => {
      remark = bytes.filter(byte => byte != '\n')
      concat([if remark is ['0'..='9', ..] { "# " } else { "#" }, remark, "\n"])
    }
    :comment_with_number => concat([" # see #2; cancel\n"])
  }
}

// The game allows any comment, but check refuses one that goes on after a carriage return.
pub fn Ending.for_check(self) -> Ending {
  if self is :comment(bytes) { :comment(bytes.filter(byte => byte != '\r')) } else { self }
}
