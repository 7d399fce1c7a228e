// Sets of states, held so that a search can throw from millions of them at once.
//
// A set is a decision diagram. It's split by whether a ball lands on the next beat, into two sets
// of schedules for the beats after that, and equal sets are stored once. The states that a juggler
// can reach are so alike that a few hundred splits usually describe them all.
import ./state { State, ThrowSet, has }

// Two sets are equal just if their ids are.
pub type SetId = u32

pub const no_states: SetId = 0
const empty_schedule: SetId = 1  // Its one member has no landings.

type Split { if_free: SetId, if_landing: SetId, count: Size, lowest: u64 }

type Operation = split | union | difference | place_ball
data Question { operation: Operation, first: u32, second: u32 }

// The sets have outgrown the room that they were given.
pub data OutOfRoom {}

pub type Sets {
  allowed: ThrowSet,
  room: Size,  // how many answers may be kept
  splits: List<Split>,
  answers: Map<Question, SetId> = Map(),
}

pub fn Sets.new(allowed: ThrowSet, room: Size) -> Sets {
  splits: List<Split> = [
    Split { if_free: no_states, if_landing: no_states, count: 0, lowest: 0 },
    Split { if_free: empty_schedule, if_landing: no_states, count: 1, lowest: 0 },
  ]

  Sets { allowed, room, splits }
}

pub fn Sets.count(self, set: SetId) -> Size { @splits[set].count }

pub fn Sets.lowest(self, set: SetId) -> State? {
  if set == no_states { none } else { State { landings: @splits[set].lowest } }
}

pub fn Sets.contains(self, set: SetId, state: State) -> Bool {
  var rest = set
  for beat in 0..state.landings.bit_width() {
    rest = if state.lands_on(beat) { @splits[rest].if_landing } else { @splits[rest].if_free }
  }

  rest != no_states and @splits[rest].lowest == 0
}

pub fn Sets.of(edit self, states: [State]) -> SetId {
  var all = no_states
  for state in states {
    var set = empty_schedule
    for beat in reverse 0..state.landings.bit_width() {
      set = if state.lands_on(beat) { @join(no_states, set) } else { @join(set, no_states) }
    }

    all = @union(all, set)
  }

  all
}

pub fn Sets.union(edit self, first: SetId, second: SetId) -> SetId {
  if first == no_states or first == second { return second }
  if second == no_states { return first }
  question = Question { operation: :union, first: min(first, second), second: max(first, second) }
  if @answers.get(question) is some(known) { return known }

  if_free = @union(@splits[first].if_free, @splits[second].if_free)
  if_landing = @union(@splits[first].if_landing, @splits[second].if_landing)
  @remember(question, @join(if_free, if_landing))
}

// Returns the states that are in the first set but not in the second.
pub fn Sets.difference(edit self, first: SetId, second: SetId) -> SetId {
  if first == no_states or first == second { return no_states }
  if second == no_states { return first }
  question = Question { operation: :difference, first, second }
  if @answers.get(question) is some(known) { return known }

  if_free = @difference(@splits[first].if_free, @splits[second].if_free)
  if_landing = @difference(@splits[first].if_landing, @splits[second].if_landing)
  @remember(question, @join(if_free, if_landing))
}

// Returns every state that an allowed throw leads to from one in the set. Each half of a split
// begins a beat later, so the schedules need no shifting.
pub fn Sets.after_a_throw(edit self, set: SetId) -> SetId {
  after_waiting = if has(@allowed, 0) { @splits[set].if_free } else { no_states }
  after_throwing = @place_ball(@splits[set].if_landing, 1)
  @union(after_waiting, after_throwing)
}

// Adds one landing to each schedule, in every way that's allowed. The schedules begin with the beat
// that `throw` would land on.
fn Sets.place_ball(edit self, set: SetId, throw: Size) -> SetId {
  if set == no_states or throw >= @allowed.bit_width() { return no_states }
  question = Question { operation: :place_ball, first: set, second: u32(throw) }
  if @answers.get(question) is some(known) { return known }

  placed_here = if has(@allowed, throw) { @splits[set].if_free } else { no_states }
  placed_later = @place_ball(@splits[set].if_landing, throw + 1)
  if_landing = @union(placed_here, placed_later)
  if_free = @place_ball(@splits[set].if_free, throw + 1)
  @remember(question, @join(if_free, if_landing))
}

// Returns the set that has these two halves.
fn Sets.join(edit self, if_free: SetId, if_landing: SetId) -> SetId {
  if if_landing == no_states and if_free <= empty_schedule { return if_free }
  question = Question { operation: :split, first: if_free, second: if_landing }
  if @answers.get(question) is some(known) { return known }

  (free, landing) = (@splits[if_free], @splits[if_landing])
  is_free_lower = landing.count == 0 or (free.count > 0 and free.lowest <= landing.lowest)
  lowest = if is_free_lower { 2 * free.lowest } else { 2 * landing.lowest + 1 }
  @splits.push(Split { if_free, if_landing, count: free.count + landing.count, lowest })
  @remember(question, u32(@splits.size - 1))
}

fn Sets.remember(edit self, question: Question, answer: SetId) -> SetId {
  if @answers.size >= @room { fail OutOfRoom {} }
  @answers[question] = answer
  answer
}
