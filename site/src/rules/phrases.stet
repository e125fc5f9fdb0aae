// Reads a phrase such as "blue medium dress" as ticks.
import ./facets { Tick, all_ticks }
import ./vocabulary { is_passed_over, terms_for }

// Only the last word may be unfinished, and there's a reading for each thing that it could become.
// Any other word that isn't understood leaves no reading, since a guess could be wrong.
pub fn readings(words: [Text]) -> List<List<Tick>> {
  claim every ticks in result {
    every tick in ticks { was_asked_for(words, tick) }
  }

  claim result.is_empty() or every i in 0..words.size - 1 { is_understood(words, i) }

  var earlier = List<Tick>(), at = 0
  while at < words.size {
    invariant every tick in earlier { was_asked_for(words, tick) }

    invariant 0 <= at <= words.size and every i in 0..at { is_understood(words, i) }

    is_last = at == words.size - 1
    if not is_last and tick_called("{words[at]} {words[at + 1]}") is some(tick) {
      earlier.push_unique(tick)
      at += 2
    } else if is_passed_over(words[at]) {
      at += 1
    } else if is_last {
      return completions(words[at]).map(tick => with_tick(earlier, tick))
    } else {
      earlier.push_unique(tick_called(words[at]) else return [])
      at += 1
    }
  }

  [earlier]
}

fn with_tick(take ticks: List<Tick>, tick: Tick) -> List<Tick> {
  ticks.push_unique(tick)
  ticks
}

fn tick_called(term: Str) -> Tick? { all_ticks.first_where(tick => terms_for(tick).has(term)) }

// A whole word comes first, so that "l" is the size before it's linen.
fn completions(start: Str) -> List<Tick> {
  all_ticks.filter(tick => completes(tick, start)).sorted_by(tick => not terms_for(tick).has(start))
}

fn completes(tick: Tick, start: Str) -> Bool {
  terms_for(tick).any(term => term.starts_with(start) and not term.has(' '))
}

// The shopper named the tick in full, in one word or in two, or it completes their last word.
pub spec fn was_asked_for(words: [Text], tick: Tick) -> Bool {
  any at in 0..words.size {
    terms_for(tick).has(words[at])
      or (at + 1 < words.size and terms_for(tick).has("{words[at]} {words[at + 1]}"))
      or (at + 1 == words.size and any term in terms_for(tick) { term.starts_with(words[at]) })
  }
}

// The word is passed over, or names a value, either alone or with the word on one side of it.
pub spec fn is_understood(words: [Text], at: Int) -> Bool {
  require 0 <= at < words.size

  is_passed_over(words[at])
    or is_term(words[at])
    or (at + 1 < words.size and is_term("{words[at]} {words[at + 1]}"))
    or (at > 0 and is_term("{words[at - 1]} {words[at]}"))
}

spec fn is_term(text: Str) -> Bool {
  any tick: Tick { terms_for(tick).has(text) }
}
