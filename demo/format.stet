// Either of the two formats, for the demo and the other programs that try both.

import rankcode
import rankcode/sturdy { Spares }

pub type Format = basic | sturdy(Spares)

// Only the sturdy format repairs groups, so the basic format's `repairs` is none.
pub data Decoded { message: List<u8>, repairs: Repairs? }

pub data Repairs { groups: Size, highest_cost: Size }

Format is Shown {
  fn text(self) -> Text {
    match self {
      :basic => "basic"
      :sturdy(spares) => "{spares} spares"
    }
  }
}

pub fn Format.encode(self, message: [u8]) -> List<u16> {
  match self {
    :basic => rankcode.encode(message)
    :sturdy(spares) => sturdy.encode(message, spares)
  }
}

// It fails as that format's own decoder does.
pub fn Format.decode(self, readings: [u16]) -> Decoded {
  match self {
    :basic => Decoded { message: rankcode.decode(readings).message, repairs: none }
    :sturdy(_) => {
      decoded = sturdy.decode(readings)
      repairs = Repairs { groups: decoded.repaired_groups, highest_cost: decoded.highest_cost }
      Decoded { message: decoded.message, repairs }
    }
  }
}
