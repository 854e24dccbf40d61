// A place in the order of results, from which a search can go on. It needn't be a real result's.
import json { Json }

pub type Score = Int where it >= 1
pub type Name = Text where not it.is_empty(), "can't be empty"

pub data Bookmark is Json { score: Score, article: Name }

// Whether a result with this score and article is past the bookmark.
pub fn Bookmark.is_before(self, score: Int, article: Str) -> Bool {
  score < @score or (score == @score and article > @article)
}
