// Which pin of the port each motor is wired to.

pub const port_width = 32

pub type Pin = Int where 0 <= it < port_width

// Motors are numbered from 0, and no two of them share a pin.
pub type Pins {
  pub readonly by_motor: List<Pin>,
  pub readonly mask: u32,  // The bits of a port word that belong to motors.
} where by_motor.size <= port_width
  claim every pin in @by_motor { @by_motor.count(other => other == pin) == 1 }
  claim every pin in 0..port_width { has_bit(@mask, pin) == @by_motor.has(pin) }

pub type PinError = no_such_pin(Int) | shared_pin(Int)

PinError is Shown {
  fn text(self) -> Text {
    match self {
      :no_such_pin(pin) => "a port has pins 0 to {port_width - 1}, so there's no pin {pin}"
      :shared_pin(pin) => "pin {pin} is given to two motors"
    }
  }
}

// Takes each motor's pin, in the order of the motors. Pin n is the bit `1 << n` of a port word.
pub fn Pins.new(numbers: [Int]) -> Pins fails PinError {
  claim succeeds
    == every motor, number in numbers { 0 <= number < 32 and not numbers[..motor].has(number) }
  claim if succeeds {
    result.by_motor.size == numbers.size
      and every motor, number in numbers { result.by_motor[motor] == number }
  }

  var by_motor = List<Pin>(), mask = u32(0)
  for number in numbers {
    pin = Pin.of(number) else fail :no_such_pin(number)
    if by_motor.has(pin) { fail :shared_pin(pin) }
    by_motor.push(pin)
    mask |= u32(1) << pin
  }

  proof pigeonhole_in_range(by_motor, pin => pin, 0, port_width)
  Pins { by_motor, mask }
}

pub fn Pins.motor_count(self) -> Size { @by_motor.size }
