// The four links, and their lengths in whole millimeters.
must only panic explicitly

pub const min_length = 10
pub const max_length = 200

pub type Length = Int where min_length <= it <= max_length

// These are in order round the loop. The ground is held still, and the input is cranked.
pub table Link | title: Str {
  ground       | "Ground"
  input        | "Input"
  coupler      | "Coupler"
  output       | "Output"
}

pub const moving_links: List<Link> = [:input, :coupler, :output]

pub data Lengths { ground: Length, input: Length, coupler: Length, output: Length }

pub fn Lengths.new(ground: Length, input: Length, coupler: Length, output: Length) -> Lengths {
  Lengths { ground, input, coupler, output }
}

// The whole length that's nearest to a measurement.
pub fn nearest_length(millimeters: F64) -> Length {
  millimeters.round().to_int_clamped(min_length, max_length)
}

pub fn Lengths.get(self, link: Link) -> Length {
  match link {
    :ground => @ground
    :input => @input
    :coupler => @coupler
    :output => @output
  }
}

pub fn Lengths.changed(self, link: Link, length: Length) -> Lengths {
  claim every other: Link {
    result.get(other) == if other == link { length } else { @get(other) }
  }

  match link {
    :ground => Lengths { ..self, ground: length }
    :input => Lengths { ..self, input: length }
    :coupler => Lengths { ..self, coupler: length }
    :output => Lengths { ..self, output: length }
  }
}

// The same loop, with the output as its input.
pub fn Lengths.swapped(self) -> Lengths {
  claim result.input == @output and result.output == @input
  claim result.ground == @ground and result.coupler == @coupler

  Lengths { ..self, input: @output, output: @input }
}

pub fn Lengths.total(self) -> Int { @ground + @input + @coupler + @output }

// The links from shortest to longest. Links of equal length stay in the loop's order.
pub fn Lengths.ranked(self) -> List<Link> { Link.all.sorted_by(link => @get(link)) }

pub fn Lengths.shortest(self) -> Length { min(min(@ground, @input), min(@coupler, @output)) }
pub fn Lengths.longest(self) -> Length { max(max(@ground, @input), max(@coupler, @output)) }

// How much further the other three links reach than the longest does. Below zero, there's no loop.
pub fn Lengths.slack(self) -> Int { @total() - 2 * @longest() }

// The two sums that Grashof's rule compares.
pub fn Lengths.extremes(self) -> Int { @shortest() + @longest() }
pub fn Lengths.middles(self) -> Int { @total() - @extremes() }
