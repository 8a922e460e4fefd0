test "pins stay in the order of their motors" {
  pins = Pins.new([31, 0, 4])
  expect pins.by_motor == [31, 0, 4]
  expect pins.mask == 0x8000_0011
}

test "a port can be full, or have no motors" {
  expect Pins.new(List.filled_by(32, pin => pin)).mask == 0xffff_ffff
  expect Pins.new([]).mask == 0
}

test "a pin has to be on the port, and have one motor" {
  expect Pins.new([0, 32]) fails :no_such_pin(32)
  expect Pins.new([-1]) fails :no_such_pin(-1)
  expect Pins.new([3, 5, 3]) fails :shared_pin(3)
}

test "the first pin that's at fault is named" {
  expect message_for([3, 3, 32]) == "pin 3 is given to two motors"
  expect message_for([32, 3, 3]) == "a port has pins 0 to 31, so there's no pin 32"
}

fn message_for(numbers: [Int]) -> Text {
  _ = Pins.new(numbers) catch e { return "{e}" }
  "accepted"
}
