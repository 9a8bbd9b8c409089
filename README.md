# ellipses

A Stet package that parses lists like `1, 2, 4, ..., 1024` or `Mon, Wed, ..., Sun`. It infers the
step from the written terms, and refuses a list that could continue in two ways.

Add it to your project with `stet add PATH/TO/THIS/FOLDER local/ellipses`, and then:

```stet
import local/ellipses { Cycle, parse }

fn main() {
  rates = parse("0.1, 0.2, ..., 0.5", max_length: 100)
  Console.print("{rates.size} terms: {rates.description()}")  // 5 terms: add 0.1 each time
  for term in rates.terms() { Console.print(term.text) }

  weekdays = Cycle("weekdays", ["Mon", "Tue", "Wed", "Thu", "Fri", "Sat", "Sun"])
  days = parse("Mon, Wed, ..., Sun", max_length: 100, cycles: [weekdays])
  Console.print(days.terms().map(day => day.text).join(" "))  // Mon Wed Fri Sun

  _ = parse("2, 4, ..., 64", max_length: 100) catch :ambiguous(ways) {
    // 2, 4, 6, 8, 10, ..., 64 (add 2 each time: 32 terms)
    // 2, 4, 8, 16, 32, 64 (multiply by 2 each time: 6 terms)
    for way in ways { Console.print("{way}") }
  }
}
```

A `Sequence` has `size`, `description()`, `get(index)` and `terms()`, and works out a term only when
it's asked for. A `Term` has its `text`. If that's a number, it also has an exact `number`, with
`to_int()` and `to_float()`. Every refusal prints as a plain sentence, and core/error.stet lists them.
demo/main.stet expands the lists that you give it, and `stet build demo/main.stet -o tmp/demo` builds it.

## What it reads

| List | Terms |
|-|-|
| `0.00, 0.25, ..., 1.00` | 0.00, 0.25, 0.50, 0.75, 1.00 |
| `1e-4, 1e-3, 1e-2, ..., 1` | 1e-4, 1e-3, 1e-2, 1e-1, 1 |
| `1, 2, 4, 5, ..., 11` | 1, 2, 4, 5, 7, 8, 10, 11 |
| `0, ..., 15, 20` | 0, 5, 10, 15, 20 |
| `Z, X, ..., R` | Z, X, V, T, R |
| `img08.png, ..., img11.png` | img08.png, img09.png, img10.png, img11.png |
| `Sat, ..., Tue` | Sat, Sun, Mon, Tue, if you pass that cycle |
| `1, 5, auto` | 1, 5, auto |

- The rules are a constant step, a constant ratio and a repeating pattern of steps. The first two are
  equally simple, and a pattern is less so. Only numbers and labels have ratios.
- A pattern has to have begun again before the ellipsis: `1, 2, 4, 5` shows one, and `1, 2, 4` doesn't.
- With just two ends, a list counts by one. Decimals need a step to be shown.
- A cycle stops the first time that it gets to the endpoint. The alphabet doesn't wrap.
- Two terms often fit both a step and a ratio, as in `1, 10, ..., 1000`. Write a third to settle it.

Parsing takes microseconds for a few written terms, whatever the sequence's length. The time can grow
with the square of the text's size (a contrived 38 KB took 10 s), so limit text from strangers.

## What's proved

These hold for every call that returns.
- A sequence begins with the terms before the ellipsis and ends with those after it, in order.
- Its rule gives exactly the written terms' values at their positions, the endpoint included.
- Each inferred value is exactly the one before plus the rule's step, or times its ratio. In a
  cycle, that value then wraps around.
- If the simplest of the rules that were found give different terms, the list is refused. It's only
  called ambiguous if they do.
- A sequence never has more than `max_length` terms. Once a rule is chosen, the list is refused only
  if it's longer than that.

## What's only tested

- That every rule that fits is found, and how simple each one counts as. A slow model checks both on
  every short list from a few small numbers or words, and on generated longer ones.
- Splitting the text, turning terms into values and back, and the words of descriptions and messages.
- That parsing is lazy, and that no text causes a panic. Indexes that aren't proved safe are checked at
  run time, and so is each inferred term's being a whole count of the list's smallest decimal place.
