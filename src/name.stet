// What engineers call a cable or a stage, such as "N12". It goes in a URL as it is.
pub type Name = Text where is_name(it), "must be 1 to 64 letters, digits, - or _"

fn is_name(text: Str) -> Bool {
  1 <= text.size <= 64 and text.bytes.all(c => c is 'a'..='z' | 'A'..='Z' | '0'..='9' | '-' | '_')
}

expect Name.of("N-12_b") is not none
expect Name.of(each("", "a/b", "..", "é")) is none
