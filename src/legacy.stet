// The game's older C module, which is in legacy/. legacy.c answers the port by calling it.
import ./forms { Count, Divisor, Form }

// The module's word that from `threshold` on, its choice depends only on the count's remainders.
pub data Declaration { threshold: Count, divisors: List<Divisor> }

// A C string would end at a zero byte, so no text that's passed may have one.
pub port Legacy {
  // Returns none if the module doesn't know the language.
  declaration(language: Str) readonly -> Declaration?
    require not language.has(0)

  // Returns the form for each count. The language has to be one that the module knows.
  choose(language: Str, counts: [Count]) readonly -> List<Form>
    require not language.has(0)
    guarded claim result.size == counts.size

  fill(text: Str, count: Count) readonly -> Text
    require not text.has(0)
}
