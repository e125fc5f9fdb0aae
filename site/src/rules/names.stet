// Finds a garment by the words of its name, any of which may be shortened.
import ./garments { Garment }
import ./vocabulary { is_passed_over, words_in }

pub fn finds_name(words: [Text], garment: Garment) -> Bool {
  claim result == is_named(words, garment)

  words.any(word => not is_passed_over(word))
    and words.all(word => is_passed_over(word) or has_word_starting(garment.name, word))
}

pub spec fn is_named(words: [Text], garment: Garment) -> Bool {
  (any word in words { not is_passed_over(word) }) and every word in words {
    is_passed_over(word) or any part in words_in_name(garment.name) { part.starts_with(word) }
  }
}

fn has_word_starting(name: Str, start: Str) -> Bool {
  words_in_name(name).any(word => word.starts_with(start))
}

// "V-Neck" counts both as one word and as two.
fn words_in_name(name: Str) -> List<Text> { words_in(name) + words_in(name.replace("-", " ")) }
