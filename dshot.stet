// DShot's pulse codes and frames, ready to give to a Builder.
//
// A frame has 16 bits: an 11-bit value, a bit that asks for telemetry on a separate wire, and a
// 4-bit checksum.

pub module

must not panic

import ./motor_pulses { PulseCode }
import ./src/checksum { passes_link_check }

pub table Rate | bit_hz: Int | reply_bit_hz: Int {
  dshot150     | 150_000     | 187_500
  dshot300     | 300_000     | 375_000
  dshot600     | 600_000     | 750_000
  dshot1200    | 1_200_000   | 1_500_000
}

pub type Link = checksum.Link

pub type Throttle = Int where 0 <= it <= 1999

// These beep, reverse a motor, save settings and so on.
pub type SpecialCode = Int where 1 <= it <= 47
pub type Command = stop | throttle(Throttle) | special(SpecialCode)

// DShot publishes no tolerances. These are 6% of a bit for a pulse, and 2% for the bit itself.
pub fn pulse_code(rate: Rate, link: Link) -> PulseCode {
  bit_ns = share_of_bit(rate, 1000)
  PulseCode {
    bit_ns,
    zero_ns: share_of_bit(rate, 375),
    one_ns: share_of_bit(rate, 750),
    bit_tolerance_ns: share_of_bit(rate, 20),
    pulse_tolerance_ns: share_of_bit(rate, 60),
    frame_bits: checksum.frame_bits,
    gap_ns: max(2000, bit_ns),  // Only a rest of over a bit shows where a frame ends.
    idle: match link {
      :one_way => :low
      :bidirectional => :high
    },
    dshot_link: link,
  }
}

// Returns that many thousandths of a bit, to the nearest nanosecond.
fn share_of_bit(rate: Rate, thousandths: Int) -> Int {
  require 0 <= thousandths <= 1000

  (thousandths * 1_000_000 + rate.bit_hz / 2) / rate.bit_hz
}

pub fn frame(command: Command, link: Link, asks_for_telemetry: Bool = false) -> u32 {
  claim result < 1 << 16

  // A throttle is never sent as a stop, or as a special command such as one that reverses a motor.
  claim (result >> 5 >= 48) == (command is :throttle(_))

  // The frame holds the command's value and the request for telemetry.
  claim match command {
    :stop => result / 32 == 0
    :special(code) => result / 32 == code
    :throttle(throttle) => result / 32 == 48 + throttle
  }

  claim has_bit(result, 4) == asks_for_telemetry

  // It passes the check that a motor makes.
  claim passes_link_check(result, link)

  value = match command {
    :stop => 0
    :special(code) => code
    :throttle(throttle) => 48 + throttle
  }

  // The checksum is the XOR of the payload's three nibbles.
  payload = u32(value) * 2 + u32(Int(asks_for_telemetry))
  shifted = payload << 4
  sum = (((shifted ^ payload) >> 8) ^ payload) & 0xf
  shifted | match link {
    :one_way => sum
    :bidirectional => sum ^ 0xf
  }
}
