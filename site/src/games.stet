// One game, from the heirloom patches to the third mistake.
import ./friends { Friend, admit }
import ./newcomers { has_run_out }
import ./quilts { Quilt }
import ./rounds { heirlooms, mistakes_allowed }

pub type Phase = opening | seeking | answered | finished

// One round, as the numbers of two patches.
pub data Guess { newest: Size, touched: Size }

pub fn Guess.is_wrong(self) -> Bool { @touched != @newest }

// The `friends` have played the same quilt, and are in the order that they joined.
pub type Game {
  pub readonly quilt: Quilt,
  pub readonly phase: Phase,
  pub readonly guesses: List<Guess>,
  pub readonly friends: List<Friend>,
}
  // Each patch after the heirlooms gets one guess, which is a patch that was on the quilt then.
  claim @quilt.patches.size == 3 + @guesses.size + (if @phase == :seeking { 1 } else { 0 })
  claim are_rounds(@guesses)
  claim if @phase == :opening { @guesses.is_empty() }
  claim if @phase == :answered { not @guesses.is_empty() }
  // Nobody is asked again after a third mistake.
  claim wrong_guesses(@guesses) <= 3
  claim if @phase == :seeking { wrong_guesses(@guesses) < 3 }
  claim every rounds in 0..@guesses.size { wrong_guesses(@guesses[..rounds]) < 3 }
  // Nobody is stopped sooner while there's a patch to make.
  claim if @phase == :finished { wrong_guesses(@guesses) == 3 or has_run_out(@quilt.patches) }
  claim if @phase == :finished { wrong_guesses(@guesses) == 3 or @quilt.patches.size == 1944 }
  // Each friend has a name and a finished game, and has joined once.
  claim every friend in @friends { friend.is_sound() }
  claim @friends.all_distinct(friend => friend)

// The claims spell out their own numbers and tests, so that a slip in the code can't change them.
pub spec fn are_rounds(guesses: [Guess]) -> Bool {
  every round, guess in guesses { guess.touched <= guess.newest and guess.newest == 3 + round }
}

pub spec fn wrong_guesses(guesses: [Guess]) -> Int {
  guesses.count(guess => guess.touched != guess.newest)
}

pub fn Game.new(seed: Int) -> Game {
  claim result.quilt.seed == seed and result.phase == :opening and result.friends.is_empty()

  var quilt = Quilt(seed)
  for number in 0..heirlooms {
    invariant quilt.size() == number

    if not quilt.grow() { panic("there are designs enough for the heirlooms") }
  }

  Game { quilt, phase: :opening, guesses: [], friends: [] }
}

pub fn Game.mistakes(self) -> Int {
  claim result == wrong_guesses(@guesses)

  @guesses.count(guess => guess.is_wrong())
}

// It has had its third mistake, so it's a keepsake or is about to be.
pub fn Game.is_out_of_chances(self) -> Bool {
  claim result == (wrong_guesses(@guesses) == 3)

  @mistakes() == mistakes_allowed
}

pub fn Game.found(self) -> Int {
  claim result == @guesses.count(guess => guess.touched == guess.newest)

  @guesses.size - @mistakes()
}

// Answers the round with the patch in this place. At any other time, a touch does nothing.
pub fn Game.touch(edit self, place: Size) {
  spec counts = old @phase == :seeking and place < old @quilt.patches.size
  spec newest = old @quilt.patches.size - 1
  claim identical(@quilt, old @quilt) and @friends == old @friends
  claim if counts { @phase == :answered } else { identical(self, old self) }

  // The earlier guesses are kept, and the new one is the patch that was touched.
  claim if counts {
    @guesses.size == old @guesses.size + 1 and @guesses[..@guesses.size - 1] == old @guesses
  }

  claim if counts and @guesses.last() is some(guess) {
    guess.touched == @quilt.order[place] and guess.newest == newest
  }

  // The newest patch is never called a mistake, and every other one is.
  claim if counts {
    @mistakes() == old @mistakes() + (if @quilt.order[place] == newest { 0 } else { 1 })
  }

  if @phase != :seeking { return }
  touched = @quilt.order.get(place) else return
  @guesses.push(Guess { newest: @quilt.size() - 1, touched })
  @phase = :answered
}

// Goes on to the next birth, or else to the keepsake. A round can't be skipped.
pub fn Game.go_on(edit self) {
  spec is_between_rounds = old @phase == :opening or old @phase == :answered
  claim @guesses == old @guesses and @quilt.seed == old @quilt.seed and @friends == old @friends
  claim if not is_between_rounds { identical(self, old self) }
  claim if is_between_rounds {
    (@phase == :finished) == (wrong_guesses(@guesses) == 3 or old @quilt.patches.size == 1944)
  }

  claim if @phase == :finished { identical(@quilt, old @quilt) }
  claim if is_between_rounds and @phase != :finished {
    @phase == :seeking and @quilt.patches[..@quilt.size() - 1] == old @quilt.patches
  }

  if @phase == :seeking or @phase == :finished { return }
  has_grown = not @is_out_of_chances() and @quilt.grow()
  @phase = if has_grown { :seeking } else { :finished }
}

pub fn Game.join(edit self, friend: Friend) {
  // A friend changes no patch, place or guess.
  claim identical(@quilt, old @quilt) and @guesses == old @guesses and @phase == old @phase
  claim if friend.is_sound() and not (old @friends).has(friend) {
    @friends == old @friends + [friend]
  } else {
    @friends == old @friends
  }

  admit(edit @friends, friend)
}

// Has these friends in place of the game's own, in this order.
pub fn Game.rejoin(edit self, friends: [Friend]) {
  claim identical(@quilt, old @quilt) and @guesses == old @guesses and @phase == old @phase
  claim every friend in friends { @friends.has(friend) == friend.is_sound() }
  claim every friend in @friends { friends.has(friend) }

  @friends.clear()
  for friend in friends { admit(edit @friends, friend) }
}
