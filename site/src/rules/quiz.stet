// The guessing game. A guess is locked in before the crank is freed, and it's marked just once.
import ./lengths { Lengths, Link, moving_links }
import ./motion { Fate }

// These meet each type of motion in turn. The later ones are close calls.
pub const puzzles: List<Lengths> = [
  Lengths(120, 35, 110, 75),
  Lengths(130, 80, 70, 75),
  Lengths(40, 95, 80, 100),
  Lengths(110, 90, 35, 100),
  Lengths(115, 85, 100, 40),
  Lengths(175, 55, 70, 50),
  Lengths(120, 51, 100, 70),
  Lengths(120, 50, 100, 70),
]

pub type Phase = guessing | cranking | marked

pub type Quiz {
  pub readonly phase: Phase = :guessing,
  pub readonly guesses: Map<Link, Fate> = Map(),
  // The lengths that the guesses are about. They're kept here so that no others can be marked.
  pub readonly locked: Lengths? = none,
  // For each finished round, whether all three guesses were right.
  pub readonly marks: List<Bool> = [],
}
  claim (@locked is none) == (@phase == :guessing)
  claim if @locked is some(lengths) { is_complete(@guesses, lengths) }
  claim if @phase == :marked and @locked is some(lengths) {
    @marks.last() == is_all_right(@guesses, lengths)
  }

// There's a loop to guess about, and a guess for each link that could move.
spec fn is_complete(guesses: Map<Link, Fate>, lengths: Lengths) -> Bool {
  motion.classify(lengths) != :no_loop
    and guesses.has(:input)
    and guesses.has(:coupler)
    and guesses.has(:output)
}

spec fn is_all_right(guesses: Map<Link, Fate>, lengths: Lengths) -> Bool {
  guesses.get(:input) == motion.fate(lengths, :input)
    and guesses.get(:coupler) == motion.fate(lengths, :coupler)
    and guesses.get(:output) == motion.fate(lengths, :output)
}

pub fn Quiz.new() -> Quiz {
  claim result.phase == :guessing and result.guesses.is_empty() and result.marks.is_empty()

  Quiz {}
}

// This counts from zero.
pub fn Quiz.round(self) -> Int {
  claim result >= 0

  if @phase == :marked { @marks.size - 1 } else { @marks.size }
}

// The number of rounds that were right.
pub fn Quiz.score(self) -> Int { @marks.count(mark => mark) }

pub fn Quiz.guess(edit self, link: Link, fate: Fate) {
  claim if old @phase != :guessing { identical(self, old self) } else { @guesses.get(link) == fate }
  claim every other: Link {
    other == link or @guesses.get(other) == old @guesses.get(other)
  }

  claim @phase == old @phase and @marks == old @marks

  if @phase == :guessing { @guesses[link] = fate }
}

pub fn Quiz.can_lock_in(self, lengths: Lengths) -> Bool {
  claim result == (@phase == :guessing and is_complete(@guesses, lengths))

  @phase == :guessing and lengths.slack() >= 0 and moving_links.all(link => @guesses.has(link))
}

pub fn Quiz.lock_in(edit self, lengths: Lengths) {
  claim if old @can_lock_in(lengths) {
    identical(self, Quiz { ..old self, phase: :cranking, locked: lengths })
  } else {
    identical(self, old self)
  }

  if not @can_lock_in(lengths) { return }
  @locked = lengths
  @phase = :cranking
}

// What a link really does. It's kept from the reader until the round is marked.
pub fn Quiz.answer(self, link: Link) -> Fate? {
  require link != :ground
  claim (result is none) == (@phase != :marked)
  claim if result is some(fate) {
    @locked is some(lengths) and fate == motion.fate(lengths, link)
  }

  if @phase != :marked { return none }
  motion.fate(try @locked, link)
}

pub fn Quiz.mark(edit self) {
  claim if old @phase == :cranking { @phase == :marked } else { identical(self, old self) }
  claim @locked == old @locked and identical(@guesses, old @guesses) and @round() == old @round()
  claim if old @phase == :cranking and @locked is some(lengths) {
    @marks == old @marks + [is_all_right(@guesses, lengths)]
      and @score() == old @score() + (if is_all_right(@guesses, lengths) { 1 } else { 0 })
  }

  if @phase != :cranking { return }
  lengths = @locked else panic("lengths are locked in before the crank is freed")
  @marks.push(moving_links.all(link => @guesses.get(link) == motion.fate(lengths, link)))
  @phase = :marked
}

pub fn Quiz.next_round(edit self) {
  claim @marks == old @marks and @score() == old @score()
  claim if old @phase == :marked {
    @phase == :guessing and @guesses.is_empty() and @round() == old @round() + 1
  } else {
    identical(self, old self)
  }

  if @phase != :marked { return }
  @guesses.clear()
  @locked = none
  @phase = :guessing
}

test "the puzzles meet each type of motion" {
  expect puzzles.map(motion.classify) == [
    :crank_rocker, :triple_rocker, :double_crank, :double_rocker, :rocker_crank, :locked_flat,
    :triple_rocker, :change_point,
  ]
}
