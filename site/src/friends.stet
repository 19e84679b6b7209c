// Someone else's game of the same quilt. Their guesses alone say how it went, so it's never played
// again, which would be slow for a long one.
import json { Json }
import unicode
import ./rounds { are_all_rounds, is_played_out }

pub const longest_name = 20

// `touches` has the number of the patch that they touched in each round.
pub data Friend { name: Text, touches: List<Size> }
pub Friend is Json

// Returns the name without the spaces round it, or none if that's too short or too long.
pub fn name_from(typed: Str) -> Text? {
  claim (result is not none) == (1 <= unicode.trim(typed).char_count() <= 20)
  claim if result is some(name) { name == unicode.trim(typed) }

  name = unicode.trim(typed)
  if 1 <= name.char_count() <= longest_name { name } else { none }
}

// It's a named player's finished game.
pub fn Friend.is_sound(self) -> Bool {
  claim result == (name_from(@name) == @name and are_all_rounds(@touches))

  name_from(@name) == @name and is_played_out(@touches)
}

// Adds a friend at the end, unless they've joined already or their game isn't sound.
pub fn admit(edit friends: List<Friend>, friend: Friend) {
  claim if friend.is_sound() and not (old friends).has(friend) {
    friends == old friends + [friend]
  } else {
    friends == old friends
  }

  if not friends.has(friend) and friend.is_sound() { friends.push(friend) }
}
