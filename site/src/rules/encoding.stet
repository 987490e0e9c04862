// UTF-8 or a code page: what a file is read as, what a download is saved as, and what a garbled
// cell was once saved as.
import ./code_page { CodePage }

pub type Encoding = utf8 | legacy(CodePage)

pub const every_encoding: List<Encoding> =
  [Encoding.utf8] + CodePage.all.map(page => Encoding.legacy(page))

pub fn Encoding.label(self) -> Str {
  match self {
    :utf8 => "UTF-8"
    :legacy(page) => page.label
  }
}

// Tells the options of a list apart.
pub fn Encoding.id(self) -> Str {
  match self {
    :utf8 => "utf8"
    :legacy(page) => page.name
  }
}

pub fn Encoding.encode(self, text: Str) -> List<u8>? {
  match self {
    :utf8 => text.bytes.list()
    :legacy(page) => page.encode(text)
  }
}

// Returns none for bytes that aren't valid UTF-8. A code page can read any.
pub fn Encoding.decode(self, bytes: [u8]) -> Text? {
  match self {
    :utf8 => try bytes.utf8()
    :legacy(page) => page.decode(bytes)
  }
}
