// Expands each list that's given as an argument, or a few samples if there are none.
import ellipses { Cycle }

const max_length = 1000

const samples: List<Text> = [
  "1, 2, 4, ..., 1024",
  "0, 0.1, ..., 0.7",
  "1, 2, 4, 5, 7, ..., 11",
  "A, C, ..., K",
  "img08.png, ..., img11.png",
  "Mon, Wed, ..., Sun",
  "0; 1, 2, 4, ..., 64; inf",
  "1, 2, ..., 10, 20, ..., 100",
  "2, 4, ..., 64",
  "0, 0.3, 0.6, ..., 1",
]

fn show(text: Str, cycles: [Cycle]) {
  Console.print(text)
  sequence = ellipses.parse(text, max_length, cycles) catch error {
    match error {
      :ambiguous(interpretations) => {
        Console.print("  is ambiguous, and could be:")
        for interpretation in interpretations { Console.print("    {interpretation}") }
      }
      else => Console.print("  is refused: {error}")
    }

    return
  }

  Console.print("  {sequence.terms().map(term => term.text).join(", ")}")
  Console.print("  {sequence.size.with_noun("term", "terms")}: {sequence.description()}")
}

fn main() {
  cycles = [Cycle("weekdays", ["Mon", "Tue", "Wed", "Thu", "Fri", "Sat", "Sun"])]
  arguments = Env.args().map(argument => "{argument}")
  for text in if arguments.is_empty() { samples } else { arguments } { show(text, cycles) }
}
