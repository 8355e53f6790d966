// From a floor of 38401, ageing never loses a message. Only a group's two fullest cells can leak,
// and they stay above the rest, so the worst that they can do is swap or tie.

import ./capsule { Capsule, Years }
import ./frame
import ./group { Charges, charges_at, levels }
import ./packing { number_at, stores }
import ./rankcode
import ./sturdy { Spares }

const fullest = levels[11]
const second_fullest = levels[10]

// This is one above the third fullest level. At that level itself, three cells would end in a tie.
const lasting_floor: u16 = 38_401

claim lasting_floor == levels[9] + 1

pub proof fn basic_message_lasts(message: [u8], buried: Capsule, years: Years) {
  require buried.written() == rankcode.encode(message), buried.floor >= lasting_floor
  claim if buried.read_after(years) returns readings {
    rankcode.decode(readings).message == message
  }

  if buried.read_after(years) returns readings {
    wear_is_light(rankcode.encode(message), frame.frame_of(message), readings)
    rankcode.message_survives(message, readings)
  }
}

pub proof fn sturdy_message_lasts(message: [u8], spares: Spares, buried: Capsule, years: Years) {
  require buried.written() == sturdy.encode(message, spares), buried.floor >= lasting_floor
  claim if buried.read_after(years) returns readings { sturdy.decode(readings).message == message }

  if buried.read_after(years) returns readings and sturdy.bytes_for(message, spares) returns bytes {
    wear_is_light(sturdy.encode(message, spares), bytes, readings)
    sturdy.swaps_cost_nothing(message, spares, readings)
  }
}

proof fn wear_is_light(written: [u16], bytes: [u8], readings: [u16]) {
  require stores(written, bytes), readings.size == written.size
  require every cell in 0..written.size {
    min(written[cell], lasting_floor) <= readings[cell] <= written[cell]
  }

  claim group.is_lightly_worn(written, readings)

  prove every index in 0..readings.size / 12 {
    group.has_one_swap_at_most(charges_at(written, index), charges_at(readings, index))
  } by {
    only_the_fullest_two_move(number_at(bytes, index), charges_at(readings, index))
  }
}

proof fn only_the_fullest_two_move(value: group.Value, readings: Charges) {
  require every cell in 0..12 {
    min(group.write(value)[cell], lasting_floor) <= readings[cell] <= group.write(value)[cell]
  }

  claim group.has_one_swap_at_most(group.write(value), readings)

  two_move_at_most(group.write(value), readings)
}

proof fn two_move_at_most(written: Charges, readings: Charges) {
  require every b in 0..12 {
    every a in 0..b { written[a] != written[b] }
  }

  require every cell in 0..12 {
    written[cell] < lasting_floor or written[cell] == second_fullest or written[cell] == fullest
  }

  require every cell in 0..12 {
    min(written[cell], lasting_floor) <= readings[cell] <= written[cell]
  }

  claim group.has_one_swap_at_most(written, readings)

  if written.find(second_fullest) is some(a) and written.find(fullest) is some(b) {
    prove group.is_in_order_but(written, readings, min(a, b), max(a, b))
  } else {
    prove group.is_in_order_but(written, readings, 0, 1)
  }
}
