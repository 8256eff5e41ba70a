// Finding a flat by its floor, as it's written, in "12/F", or as clerks say it, in "12B".
import text_search
import ./building { Flat }

// A number only matches whole, so "2B" isn't found in 12B, nor "201" in 2010.
pub fn has_word(flat: Flat, word: Str) -> Bool {
  floor: Text = if flat.floor == 0 { "G" } else { "{flat.floor}" }
  text = "{floor}/F, {floor}{flat.name}"
  text_search.find_all(text, word).any(span => {
    not is_inside_number(text, span.start) and not is_inside_number(text, span.end)
  })
}

fn is_inside_number(text: Str, at: Int) -> Bool {
  0 < at < text.size and text[at - 1].is_digit() and text[at].is_digit()
}
