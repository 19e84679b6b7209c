// One game, from the heirloom patches to the third mistake.
import ./quilts { Quilt }

pub const heirlooms = 3
pub const mistakes_allowed = 3

pub type Phase = opening | seeking | answered | finished

// One round, as the numbers of two patches.
pub data Guess { newest: Size, touched: Size }

pub fn Guess.is_wrong(self) -> Bool { @touched != @newest }

pub type Game {
  pub readonly quilt: Quilt,
  pub readonly phase: Phase,
  pub readonly guesses: List<Guess>,
}
  // Each patch after the heirlooms gets one guess, which is a patch that was on the quilt then.
  claim @quilt.size() == heirlooms + @guesses.size + (if @phase == :seeking { 1 } else { 0 })
  claim every round, guess in @guesses {
    guess.touched <= guess.newest and guess.newest == heirlooms + round
  }
  claim if @phase == :answered { not @guesses.is_empty() }
  // Nobody is asked again after a third mistake.
  claim count_mistakes(@guesses) <= mistakes_allowed
  claim if @phase == :seeking { count_mistakes(@guesses) < mistakes_allowed }

fn count_mistakes(guesses: [Guess]) -> Int { guesses.count(guess => guess.is_wrong()) }

pub fn Game.new(seed: Int) -> Game {
  var quilt = Quilt(seed)
  for number in 0..heirlooms {
    invariant quilt.size() == number

    if not quilt.grow() { panic("there are designs enough for the heirlooms") }
  }

  Game { quilt, phase: :opening, guesses: [] }
}

pub fn Game.mistakes(self) -> Int { count_mistakes(@guesses) }

pub fn Game.found(self) -> Int { @guesses.size - @mistakes() }

// Answers the round with the patch in this place. At any other time, a touch does nothing.
pub fn Game.touch(edit self, place: Size) {
  spec counts = old @phase == :seeking and place < old @quilt.size()
  claim identical(@quilt, old @quilt)
  claim if counts { @phase == :answered } else { identical(self, old self) }

  // The newest patch is never called a mistake, and every other one is.
  claim if counts {
    @mistakes() == old @mistakes() + (if @quilt.order[place] == @quilt.size() - 1 { 0 } else { 1 })
  }

  if @phase != :seeking { return }
  touched = @quilt.order.get(place) else return
  @guesses.push(Guess { newest: @quilt.size() - 1, touched })
  @phase = :answered
}

// Goes on to the next birth, or else to the keepsake. A round can't be skipped.
pub fn Game.go_on(edit self) {
  spec is_between_rounds = old @phase == :opening or old @phase == :answered
  claim @guesses == old @guesses
  claim if not is_between_rounds { identical(self, old self) }
  claim if is_between_rounds and @mistakes() == mistakes_allowed { @phase == :finished }
  claim if @phase == :finished { identical(@quilt, old @quilt) }
  claim if is_between_rounds and @phase != :finished {
    @phase == :seeking and @quilt.patches[..@quilt.size() - 1] == old @quilt.patches
  }

  if @phase == :seeking or @phase == :finished { return }
  has_grown = @mistakes() < mistakes_allowed and @quilt.grow()
  @phase = if has_grown { :seeking } else { :finished }
}
