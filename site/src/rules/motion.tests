import ./samples { rectangle }

fn moving(left: F64, bottom: F64, side: F64, speed: F64) -> Plate {
  var plate = Plate(0, rectangle(left, bottom, side, side))
  plate.velocity = point(speed, 0.0)
  plate
}

test "only plates that touch are in contact" {
  plates = [moving(0.0, 0.0, 50.0, 0.0), moving(90.0, 0.0, 9.0, 0.0), moving(49.0, 9.0, 9.0, 0.0)]
  expect find_contacts(plates).map(contact => (contact.first, contact.second)) == [(0, 2)]
}

test "a bounce parts two plates and keeps their momentum" {
  var plates = [moving(0.0, 0.0, 100.0, 40.0), moving(99.0, 25.0, 50.0, -20.0)]
  contacts = find_contacts(plates)
  bounce(edit plates, contacts)
  expect closing_speed(plates, contacts[0]) < 0.0
  expect (4.0 * plates[0].velocity.x + plates[1].velocity.x).is_near(140.0, 1e-6)
}

test "in a calm, the eddy draws a stray plate toward the middle" {
  var plate = moving(400.0, 0.0, 20.0, 0.0)
  carry(edit plate, Swell {}, 0.1)
  expect plate.velocity.x < 0.0 and plate.spin == 0.0
}
