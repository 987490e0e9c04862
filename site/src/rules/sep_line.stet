// A list's first line can name its separator, as Excel's "sep=;" does.
import ./cell { Separator }

// `text` is a list without its byte order mark.
pub fn named_separator(text: Str) -> Separator? {
  claim every named in Separator.all {
    (result == named) == (named != :line and starts_by_naming(text, named))
  }

  sign = try first_line(text).strip_prefix("sep=")
  Separator.all.first_where(separator => separator.text == sign)
}

pub spec fn starts_by_naming(text: [u8], named: Separator) -> Bool {
  text.starts_with("sep=")
    and text.get(4) == named.text[0]
    and (text.size == 5 or text[5] is '\n' | '\r')
}

pub fn first_line(text: Str) -> Str {
  text[..min(text.bytes.find_or_end('\n'), text.bytes.find_or_end('\r'))]
}
