// A read: a run of letters from the sequencer, each with its own confidence score.

const max_id_size = 256

// A score is one printable character, as in a FASTQ file.
pub data Read { id: [u8], letters: [u8], scores: [u8] } where letters.size == scores.size

// Parses "ID LETTERS SCORES". N is a letter that the machine couldn't make out.
pub fn parse(text: [u8]) -> Read? {
  (id, after_id) = text.cut(' ')
  (letters, after_letters) = (try after_id).cut(' ')
  scores = try after_letters
  if id.size > max_id_size or not is_word(id) or not is_word(scores) { return none }
  if letters.size != scores.size or not letters.all(is_letter) { return none }
  Read { id, letters, scores }
}

fn is_letter(byte: u8) -> Bool { byte is 'A' | 'C' | 'G' | 'T' | 'N' }

fn is_word(text: [u8]) -> Bool { not text.is_empty() and text.all(byte => byte is '!'..='~') }
