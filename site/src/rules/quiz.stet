// The guessing game. A guess is locked in before the crank is freed, and it's marked just once.
import ./lengths { Lengths, Link, moving_links }
import ./motion { Fate }

// These meet each type of motion in turn. The later ones are close calls.
pub const puzzles: List<Lengths> = [
  Lengths(120, 35, 110, 75),
  Lengths(130, 80, 70, 75),
  Lengths(40, 95, 80, 100),
  Lengths(110, 90, 35, 100),
  Lengths(115, 85, 100, 40),
  Lengths(175, 55, 70, 50),
  Lengths(120, 51, 100, 70),
  Lengths(120, 50, 100, 70),
]

pub type Phase = guessing | cranking | marked

pub type Quiz {
  pub readonly phase: Phase = :guessing,
  pub readonly guesses: Map<Link, Fate> = Map(),
  // For each finished round, whether all three guesses were right.
  pub readonly marks: List<Bool> = [],
}

pub fn Quiz.new() -> Quiz { Quiz {} }

// This counts from zero.
pub fn Quiz.round(self) -> Int {
  if @phase == :marked { @marks.size - 1 } else { @marks.size }
}

pub fn Quiz.guess(edit self, link: Link, fate: Fate) {
  claim if old @phase != :guessing { identical(self, old self) }

  if @phase == :guessing { @guesses[link] = fate }
}

pub fn Quiz.can_lock_in(self, lengths: Lengths) -> Bool {
  @phase == :guessing and lengths.slack() >= 0 and moving_links.all(link => @guesses.has(link))
}

pub fn Quiz.lock_in(edit self, lengths: Lengths) {
  claim if old @can_lock_in(lengths) { @phase == :cranking } else { identical(self, old self) }

  if @can_lock_in(lengths) { @phase = :cranking }
}

pub fn Quiz.is_right(self, lengths: Lengths, link: Link) -> Bool {
  @guesses.get(link) == motion.fate(lengths, link)
}

pub fn Quiz.mark(edit self, lengths: Lengths) {
  claim if old @phase == :cranking { @phase == :marked } else { identical(self, old self) }

  if @phase != :cranking { return }
  @marks.push(moving_links.all(link => @is_right(lengths, link)))
  @phase = :marked
}

pub fn Quiz.next_round(edit self) {
  if @phase != :marked { return }
  @guesses.clear()
  @phase = :guessing
}

test "the puzzles meet each type of motion" {
  expect puzzles.map(motion.classify) == [
    :crank_rocker, :triple_rocker, :double_crank, :double_rocker, :rocker_crank, :locked_flat,
    :triple_rocker, :change_point,
  ]
}
