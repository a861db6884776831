// Where the links of a row's steps lead, in terms for claims to use. None of this is built.
import ./counts { word_at }
import ./lists
import ./window { Link, Step }

pub spec fn total_at(words: [u64], states: [Int]) -> Int {
  states.sum(state => word_at(words, state))
}

pub spec fn shifted(states: [Int], shift: Int) -> List<Int> { states.map(state => state + shift) }

pub spec fn linked_from(links: [Link], before: Int) -> List<Int> {
  claim if before < 0 { result.size == 0 }
  claim every state in result { state >= 0 }

  if links.size == 0 { return [] }
  link = links[links.size - 1]
  earlier = linked_from(links[..links.size - 1], before)
  if link.before == before { earlier + [link.after] } else { earlier }
}

pub spec fn linked_to(links: [Link], after: Int) -> List<Int> {
  claim if after < 0 { result.size == 0 }
  claim every state in result { state >= 0 }

  if links.size == 0 { return [] }
  link = links[links.size - 1]
  earlier = linked_to(links[..links.size - 1], after)
  if link.after == after { earlier + [link.before] } else { earlier }
}

// The states that this one leads to, by the links of the first few middles.
pub spec fn targets(step: Step, middles: Int, state: Int) -> List<Int> {
  if middles <= 0 { return [] }
  last = middles - 1
  targets(step, last, state)
    + shifted(linked_from(step.links, state - last * step.shift_before), last * step.shift_after)
}

// The states that lead to this one, by the links of the first few middles.
pub spec fn sources(step: Step, middles: Int, state: Int) -> List<Int> {
  if middles <= 0 { return [] }
  last = middles - 1
  sources(step, last, state)
    + shifted(linked_to(step.links, state - last * step.shift_after), last * step.shift_before)
}

// Where each path from these states has got to, after the first few steps.
pub spec fn advanced(steps: [Step], count: Int, states: [Int]) -> List<Int> {
  if not (0 < count <= steps.size) { return states }
  step = steps[count - 1]
  advanced(steps, count - 1, states).flat_map(state => targets(step, step.middles, state))
}

// Where each path began, that gets to this state in the first few steps.
pub spec fn origins(steps: [Step], count: Int, state: Int) -> List<Int> {
  if not (0 < count <= steps.size) { return [state] }
  step = steps[count - 1]
  sources(step, step.middles, state).flat_map(source => origins(steps, count - 1, source))
}

// Every link joins two of the step's states, even when it's shifted to the last middle.
pub spec fn is_closed(step: Step) -> Bool {
  every link in step.links {
    link.before + (step.middles - 1) * step.shift_before < step.size_before
      and link.after + (step.middles - 1) * step.shift_after < step.size_after
  }
}

// How many states there are after the first few steps.
pub spec fn size_at(steps: [Step], count: Int) -> Int {
  if 0 < count <= steps.size {
    steps[count - 1].size_after
  } else if steps.size > 0 {
    steps[0].size_before
  } else {
    0
  }
}

pub spec fn is_chain(steps: [Step]) -> Bool {
  every at, step in steps { is_closed(step) and step.size_before == size_at(steps, at) }
}

pub spec fn are_below(states: [Int], size: Int) -> Bool {
  every state in states { 0 <= state < size }
}

pub proof fn shifted_total(words: [u64], earlier: [Int], states: [Int], shift: Int) {
  require 0 <= shift <= words.size, every state in states { state >= 0 }
  claim total_at(words, earlier + shifted(states, shift))
    == total_at(words, earlier) + total_at(words[shift..], states)

  if states.size > 0 {
    shifted_total(words, earlier, states[..states.size - 1], shift)
  }
}

pub proof fn links_are_below(links: [Link], state: Int, before_limit: Int, after_limit: Int) {
  require every link in links { link.before < before_limit and link.after < after_limit }
  claim are_below(linked_from(links, state), after_limit)
    and are_below(linked_to(links, state), before_limit)

  if links.size > 0 {
    links_are_below(links[..links.size - 1], state, before_limit, after_limit)
  }
}

pub proof fn neighbors_are_states(step: Step, middles: Int, state: Int) {
  require is_closed(step), middles <= step.middles
  claim are_below(targets(step, middles, state), step.size_after)
  claim are_below(sources(step, middles, state), step.size_before)

  if middles > 0 {
    last = middles - 1
    neighbors_are_states(step, last, state)
    (before, after) = (last * step.shift_before, last * step.shift_after)
    links_are_below(step.links, state - before, step.size_before - before, step.size_after - after)
    links_are_below(step.links, state - after, step.size_before - before, step.size_after - after)
  }
}

pub proof fn advanced_are_states(steps: [Step], count: Int, states: [Int]) {
  require is_chain(steps), 0 <= count <= steps.size, are_below(states, size_at(steps, 0))
  claim are_below(advanced(steps, count, states), size_at(steps, count))

  if count > 0 {
    step = steps[count - 1]
    prove every state in advanced(steps, count - 1, states) {
      are_below(targets(step, step.middles, state), step.size_after)
    } by {
      neighbors_are_states(step, step.middles, state)
    }
  }
}

// A step backward keeps the total over the paths from any states.
pub proof fn total_goes_back(
  steps: [Step],
  at: Int,
  step: Step,
  before: [u64],
  after: [u64],
  states: [Int],
) {
  require is_chain(steps), 0 <= at < steps.size, are_below(states, size_at(steps, 0))

  require step == steps[at]

  require before.size == step.size_before,
    every state, word in before { word == total_at(after, targets(step, step.middles, state)) }

  claim total_at(before, advanced(steps, at, states))
    == total_at(after, advanced(steps, at + 1, states))

  advanced_are_states(steps, at, states)
  lists.sum_of_pieces(
    advanced(steps, at, states),
    state => targets(step, step.middles, state),
    state => word_at(before, state),
    state => word_at(after, state),
  )
}

pub proof fn total_goes_forward(
  steps: [Step],
  at: Int,
  step: Step,
  first: [u64],
  before: [u64],
  state: Int,
) {
  require is_chain(steps), 0 <= at < steps.size

  require step == steps[at]

  require before.size == step.size_before,
    every source, word in before { word == total_at(first, origins(steps, at, source)) }

  claim total_at(before, sources(step, step.middles, state))
    == total_at(first, origins(steps, at + 1, state))

  neighbors_are_states(step, step.middles, state)
  lists.sum_of_pieces(
    sources(step, step.middles, state),
    source => origins(steps, at, source),
    source => word_at(before, source),
    source => word_at(first, source),
  )
}

proof fn links_go_both_ways(links: [Link], before: Int, after: Int) {
  claim linked_from(links, before).count_of(after) == linked_to(links, after).count_of(before)

  if links.size > 0 { links_go_both_ways(links[..links.size - 1], before, after) }
}

proof fn count_in_shifted(states: [Int], shift: Int, state: Int) {
  claim shifted(states, shift).count_of(state) == states.count_of(state - shift)

  if states.size > 0 { count_in_shifted(states[..states.size - 1], shift, state) }
}

proof fn step_goes_both_ways(step: Step, middles: Int, source: Int, target: Int) {
  claim targets(step, middles, source).count_of(target)
    == sources(step, middles, target).count_of(source)

  if middles > 0 {
    (before, after) = ((middles - 1) * step.shift_before, (middles - 1) * step.shift_after)
    step_goes_both_ways(step, middles - 1, source, target)
    links_go_both_ways(step.links, source - before, target - after)
    count_in_shifted(linked_from(step.links, source - before), after, target)
    count_in_shifted(linked_to(step.links, target - after), before, source)
  }
}

// Going back from a state finds as many paths from the starts as going forward from them does.
pub proof fn paths_go_both_ways(steps: [Step], count: Int, starts: [Int], state: Int) {
  claim origins(steps, count, state).sum(origin => starts.count_of(origin))
    == advanced(steps, count, starts).count_of(state)

  if 0 < count <= steps.size {
    step = steps[count - 1]
    behind = sources(step, step.middles, state)
    arrived = advanced(steps, count - 1, starts)
    prove every source in behind {
      arrived.count_of(source)
        == origins(steps, count - 1, source).sum(origin => starts.count_of(origin))
    } by {
      paths_go_both_ways(steps, count - 1, starts, source)
    }

    lists.sum_of_pieces(
      behind,
      source => origins(steps, count - 1, source),
      source => arrived.count_of(source),
      origin => starts.count_of(origin),
    )
    prove every source in arrived {
      behind.count_of(source) == targets(step, step.middles, source).count_of(state)
    } by {
      step_goes_both_ways(step, step.middles, source, state)
    }

    lists.count_in_pieces(
      arrived,
      source => targets(step, step.middles, source),
      source => behind.count_of(source),
      state,
    )
    lists.matches_either_way(behind, arrived)
  }
}

pub proof fn origins_are_states(steps: [Step], count: Int, state: Int) {
  require is_chain(steps), 0 <= count <= steps.size, 0 <= state < size_at(steps, count)
  claim are_below(origins(steps, count, state), size_at(steps, 0))

  if count > 0 {
    step = steps[count - 1]
    neighbors_are_states(step, step.middles, state)
    prove every source in sources(step, step.middles, state) {
      are_below(origins(steps, count - 1, source), size_at(steps, 0))
    } by {
      origins_are_states(steps, count - 1, source)
    }
  }
}

pub proof fn paths_are_separate(steps: [Step], count: Int, first: [Int], second: [Int]) {
  claim advanced(steps, count, first + second)
    == advanced(steps, count, first) + advanced(steps, count, second)

  if count > 0 { paths_are_separate(steps, count - 1, first, second) }
}
