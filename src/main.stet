// The Hailstone Notebook. For now it shows the spec's example.
import ./rules { Cloud }

fn main() {
  cloud = Cloud([27, 5], 0).after(:freeze(0, 1)) else panic("two stones aloft can be frozen")
  Console.print("27 frozen to 5 is {cloud.heights[0]}")
}
