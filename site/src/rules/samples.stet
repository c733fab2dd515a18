// The pixels that have been picked as a black, a gray or a white, and which picks are refused.
import json { Json }
import ./color { Channel, Color }

pub const max_grays = 4

pub table Kind | label: Str {
  black        | "Black"
  gray         | "Gray"
  white        | "White"
}

pub Kind is Json

// One pixel of the full-size original.
pub data Sample { kind: Kind, x: Size, y: Size, color: Color }
pub Sample is Json

pub type Samples { pub readonly all: List<Sample> }
  // They're in the same strict order in all three channels: one black, the grays, one white.
  claim are_darkest_first(@all)
  claim @all.count(sample => sample.kind == :gray) <= max_grays
  claim @all.all(sample => not sample.is_clipped())

pub Samples is Json

pub fn Samples.new() -> Samples { Samples { all: [] } }

pub fn Samples.black(self) -> Sample? {
  claim every sample: Sample {
    (result == sample) == (@all.has(sample) and sample.kind == :black)
  }

  @all.first_where(sample => sample.kind == :black)
}

pub fn Samples.white(self) -> Sample? {
  claim every sample: Sample {
    (result == sample) == (@all.has(sample) and sample.kind == :white)
  }

  @all.first_where(sample => sample.kind == :white)
}

pub fn Samples.grays(self) -> List<Sample> {
  claim every sample: Sample {
    result.has(sample) == (@all.has(sample) and sample.kind == :gray)
  }

  claim result.size <= max_grays and are_darkest_first(result)

  @all.filter(sample => sample.kind == :gray)
}

pub fn are_darkest_first(listed: [Sample]) -> Bool {
  claim result == every later in 0..listed.size {
    every earlier in 0..later { listed[earlier].comes_before(listed[later]) }
  }

  for at in 1..listed.size {
    if not listed[at - 1].comes_before(listed[at]) { return false }
  }

  true
}

pub fn Sample.comes_before(self, other: Sample) -> Bool {
  claim result
    == (@kind != :white
      and other.kind != :black
      and every channel: Channel { @color.get(channel) < other.color.get(channel) })

  @kind != :white
    and other.kind != :black
    and @color.red < other.color.red
    and @color.green < other.color.green
    and @color.blue < other.color.blue
}

// A black may be at 0 already, and a white at 255.
pub fn Sample.is_clipped(self) -> Bool {
  claim result == any channel: Channel {
    (@kind != :black and @color.get(channel) == 0)
      or (@kind != :white and @color.get(channel) == 255)
  }

  darkest = min(@color.red, min(@color.green, @color.blue))
  brightest = max(@color.red, max(@color.green, @color.blue))
  (@kind != :black and darkest == 0) or (@kind != :white and brightest == 255)
}

pub fn Sample.replaces(self, other: Sample) -> Bool {
  claim result == ((@kind, other.kind) is (:black, :black) | (:white, :white))

  @kind != :gray and @kind == other.kind
}

pub fn Sample.clashes_with(self, other: Sample) -> Bool {
  // Two samples can be kept together if they fit the order one way round or the other.
  spec can_keep_both = are_darkest_first([self, other]) or are_darkest_first([other, self])
  claim result == (not can_keep_both and not @replaces(other))

  not (@replaces(other) or @comes_before(other) or other.comes_before(self))
}

// A clash has the index of the sample that's in the way.
pub type Refusal = fifth_gray | clipped | clash(Size)

pub spec fn Samples.is_reason(self, reason: Refusal, picked: Sample) -> Bool {
  match reason {
    :fifth_gray => picked.kind == :gray and @all.count(sample => sample.kind == :gray) == 4
    :clipped => picked.is_clipped()
    :clash(at) => at < @all.size and picked.clashes_with(@all[at])
  }
}

pub spec fn Samples.refuses(self, picked: Sample) -> Bool {
  @is_reason(:fifth_gray, picked)
    or picked.is_clipped()
    or any other in @all { picked.clashes_with(other) }
}

// No sample is lost but the one that's replaced.
pub spec fn Samples.is_after_pick(self, earlier: Samples, picked: Sample) -> Bool {
  every sample: Sample {
    @all.has(sample)
      == (sample == picked or (earlier.all.has(sample) and not picked.replaces(sample)))
  }
}

pub fn Samples.add(edit self, picked: Sample) {
  claim fails == (old self).refuses(picked)
  claim if fails reason { identical(self, old self) and @is_reason(reason, picked) }
  claim if succeeds { @is_after_pick(old self, picked) }
  claim never panics

  if picked.kind == :gray and @all.count(it => it.kind == :gray) == max_grays {
    fail Refusal.fifth_gray
  }

  if picked.is_clipped() { fail Refusal.clipped }
  if @all.find_where(other => picked.clashes_with(other)) is some(at) { fail Refusal.clash(at) }

  if @all.find_where(other => picked.replaces(other)) is some(at) {
    @all[at] = picked
  } else {
    @all.insert(@all.find_where(other => picked.comes_before(other)) else @all.size, picked)
  }
}

pub fn Samples.remove(edit self, index: Size) {
  require index < @all.size
  claim @all == old @all[..index] + old @all[index + 1..]
  claim never panics

  _ = @all.remove(index)
}

pub fn Samples.name(self, index: Size) -> Text {
  require index < @all.size

  kind = @all[index].kind
  if kind != :gray { return kind.label }
  "{kind.label} {@all[..index].count(it => it.kind == :gray) + 1}"
}

// The order that they were picked in leaves no trace.
pub proof fn has_one_order(one: Samples, other: Samples) {
  require every sample: Sample { one.all.has(sample) == other.all.has(sample) }
  claim one == other
}
