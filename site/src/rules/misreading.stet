// A misreading is text that was saved in one encoding and then read as if it were in another.
import ./code_page { CodePage }
import ./encoding { Encoding }

pub data Misreading { saved_as: Encoding, read_as: CodePage }

// Does the damage. Returns none if the text couldn't have been saved in that encoding.
pub fn Misreading.apply(self, clean: Str) -> Text? { @read_as.decode(try @saved_as.encode(clean)) }

// Returns none if no text would come out like this, as when only a part of it is garbled.
pub fn Misreading.undo(self, garbled: Str) -> Text? {
  claim if result is some(clean) { @apply(clean) == garbled }

  bytes = try @read_as.encode(garbled)
  if @saved_as is :legacy(page) {
    proof code_page.encode_undoes_decode(page, bytes)
  }

  @saved_as.decode(bytes)
}

// Undoing a misreading always works, and gives the very text that was misread.
pub proof fn undo_finds_the_original(misreading: Misreading, clean: Str) {
  claim if misreading.apply(clean) is some(garbled) { misreading.undo(garbled) == clean }

  if misreading.saved_as.encode(clean) is some(bytes) {
    code_page.encode_undoes_decode(misreading.read_as, bytes)
  }
}
