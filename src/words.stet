// The words of a chair file: names, numbers, sizes and `key=value` fields.
import ./mistakes { bad }
import ./timber { Millimeters, Section }

pub fn number(word: Str) -> F64 {
  word.to_float() else fail bad("expected a number, not {word}")
}

pub fn positive(word: Str) -> F64 {
  value = number(word)
  if value <= 0.0 { fail bad("expected a number above 0, not {word}") }
  value
}

pub fn millimeters(word: Str) -> Millimeters {
  if word.parse_digits(10) is some(whole) and Millimeters.of(whole) is some(size) { return size }
  fail bad("expected whole millimeters, from 1 up, not {word}")
}

pub fn section(word: Str) -> Section {
  (width, some(depth)) = word.cut('x') else fail bad("expected WIDTHxDEPTH, not {word}")
  Section { width: millimeters(width), depth: millimeters(depth) }
}

pub fn name(word: Str) -> Text {
  if word.has(':') { fail bad("a name can't have a colon, as {word} does") }
  word
}

// One line's words, with its fields set apart. Each field has to be taken before `finish`.
pub type Line { pub readonly words: List<Text>, fields: Map<Text, Text> }

// An editor may show what follows one of these as a line of its own.
fn is_other_break(c: Char) -> Bool {
  c is '\r' | '\u{b}' | '\u{c}' | '\u{85}' | '\u{2028}' | '\u{2029}'
}

pub fn Line.parse(text: Str) -> Line {
  if text.trim().chars.any(is_other_break) {
    fail bad("there's a line break that isn't LF or CR LF")
  }

  (content, _) = text.cut('#')
  var line = Line { words: [], fields: Map() }
  for word in content.words() {
    if word.chars.any(c => c.is_unsafe_to_print()) { fail bad("there's a control character") }
    match word.cut('=') {
      (_, none) => line.words.push(word)
      (key, some(_)) if line.fields.has(key) => fail bad("{key}= is given twice")
      (key, some(value)) => line.fields[key] = value
    }
  }

  line
}

pub fn Line.optional(edit self, key: Str) -> Text? { @fields.swap_remove(key) }

pub fn Line.required(edit self, key: Str) -> Text {
  @optional(key) else fail bad("{key}= is missing")
}

pub fn Line.finish(self) {
  if @fields.keys().first() is some(key) { fail bad("{key}= doesn't belong on this line") }
}
