// Which of the names and numbers that people type or paste read the same, and which show nothing.
import unicode

type ShortText = Text where 1 <= it.char_count() <= 100
type LongText = Text where 1 <= it.char_count() <= 200

// A vendor, an order's reference or an invoice's number.
pub type Name = ShortText where not is_blank(it), "can't be blank"
pub type Description = LongText where not is_blank(it), "can't be blank"

fn is_unseen(c: Char) -> Bool { c is '\u{feff}' | '\u{200b}' }

fn is_blank(text: Str) -> Bool { text.chars.all(c => c.is_space() or is_unseen(c)) }

// Two vendors, or two invoice numbers, are the same if their keys are. Keys are stored, so a change
// here needs a migration like `respell_invoice_keys`.
pub fn key(text: Str) -> Text {
  var plain = "", is_on_i = false
  for c in unicode.nfd(unicode.name_key(text)).chars {
    // By now İ is an i with a dot above, which may come after other accents.
    if is_unseen(c) or (is_on_i and c == '\u{307}') { continue }
    is_on_i = c is 'i' | 'ı' or (is_on_i and c is '\u{300}'..='\u{36f}')
    plain.push_char(if c == 'ı' { 'i' } else { c })
  }

  unicode.nfc(unicode.words(plain).join(" "))
}
