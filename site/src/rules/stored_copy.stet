// What was found where a copy of the game is kept: in the save, the backup or its second copy.
import json
import ./journal { Journal }

// If the browser refuses to say what's there, it may still be a sound copy.
pub type StoredCopy = refused | missing | damaged(Text) | sound(Journal)

pub fn StoredCopy.new(take stored: Text?) -> StoredCopy {
  text = stored else return :missing
  if json.try_decode<Journal>(text) is some(journal) { :sound(journal) } else { :damaged(text) }
}

pub fn StoredCopy.journal(self) -> read Journal? {
  if self is :sound(journal) { journal } else { none }
}
