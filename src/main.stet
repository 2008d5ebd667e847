// Prints how long a rivet takes to fall from each floor.
import ./fall

fn main() {
  for floor in 1..=fall.tallest { Console.print("{floor} {fall.seconds(floor).to_fixed(2)}") }
}
