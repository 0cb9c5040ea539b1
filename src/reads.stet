// A read: a run of letters from the sequencer, each with its own confidence score. It begins with
// one tag and ends with the other.
import ./tags { Pair, TagLength }

const max_id_size = 256

// A score is one printable character, as in a FASTQ file.
pub data Read { id: [u8], letters: [u8], scores: [u8] } where letters.size == scores.size

// Whether these are the parts of a well-formed read, as README.md and NOTES.md describe them.
pub spec fn is_well_formed(id: [u8], letters: [u8], scores: [u8]) -> Bool {
  1 <= id.size <= 256
    and 1 <= letters.size == scores.size
    and every byte in id { '!' <= byte <= '~' }
    and every byte in letters { byte is 'A' | 'C' | 'G' | 'T' | 'N' }
    and every byte in scores { '!' <= byte <= '~' }
}

pub spec fn written(id: [u8], letters: [u8], scores: [u8]) -> [u8] {
  id + [' '] + letters + [' '] + scores
}

// Parses "ID LETTERS SCORES". N is a letter that the machine couldn't make out.
pub fn parse(text: [u8]) -> Read? {
  claim never panics

  // The read is the one that was written, with nothing left out or added.
  claim if result is some(whole) {
    text == written(whole.id, whole.letters, whole.scores)
      and is_well_formed(whole.id, whole.letters, whole.scores)
  }

  // No well-formed read is refused.
  claim every id: List<u8> {
    every letters: List<u8> {
      every scores: List<u8> {
        if is_well_formed(id, letters, scores) and text == written(id, letters, scores) {
          result is some(whole)
            and whole.id == id
            and whole.letters == letters
            and whole.scores == scores
        }
      }
    }
  }

  (id, after_id) = text.cut(' ')
  (letters, after_letters) = (try after_id).cut(' ')
  scores = try after_letters
  if id.size > max_id_size or not is_word(id) or not is_word(scores) { return none }
  if letters.size != scores.size or not letters.all(is_letter) { return none }
  Read { id, letters, scores }
}

// Returns none if the read is too short to have any letters between two tags.
pub fn Read.tags(self, tag_length: TagLength) -> Pair? {
  claim (result is none) == (@letters.size <= 2 * tag_length)
  claim if result is some(seen) {
    seen.first == @letters[..tag_length] and seen.second == @letters[@letters.size - tag_length..]
  }

  if @letters.size <= 2 * tag_length { return none }
  Pair {
    first: copy @letters.first_items(tag_length),
    second: copy @letters.last_items(tag_length),
  }
}

// Removes the tag from each end.
pub fn Read.trim(self, tag_length: Size) -> Read {
  require @letters.size >= 2 * tag_length
  claim result.id == @id and result.letters.size == @letters.size - 2 * tag_length
  claim every at in 0..result.letters.size {
    result.letters[at] == @letters[tag_length + at]
      and result.scores[at] == @scores[tag_length + at]
  }

  end = @letters.size - tag_length
  Read { id: @id, letters: @letters[tag_length..end], scores: @scores[tag_length..end] }
}

fn is_letter(byte: u8) -> Bool { byte is 'A' | 'C' | 'G' | 'T' | 'N' }

fn is_word(text: [u8]) -> Bool { not text.is_empty() and text.all(byte => byte is '!'..='~') }
