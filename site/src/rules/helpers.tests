import ./colony { Colony }
import ./takeoff { Air }

// Launches a bold spider on three threads.
pub fn send_up(edit colony: Colony, index: Size) {
  for _ in 0..3 {
    colony.feed(index)
    colony.pay_out(index)
  }

  expect colony.launch(index, Air { breeze: 50, charge: 50 })
}
