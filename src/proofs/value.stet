// Shows that sorting an object's members, and merging those with one name, loses none of them.
part of value

spec fn is_by_name(members: [Member]) -> Bool {
  every late in 0..members.size {
    every early in 0..late { members[early].name <= members[late].name }
  }
}

proof fn distinct_names_are_gathered(members: [Member]) {
  require is_by_name(members),
    every at in 1..members.size { members[at - 1].name != members[at].name }
  claim gathers(members, members)

  prove every late in 0..members.size {
    every early in 0..late { members[early].name != members[late].name }
  }

  prove every at, it in members { values_named(members, it.name) == [it.value] } by {
    only_namesake(members, at)
  }
}

proof fn order_is_ignored(members: [Member], sorted: [Member], given: [Member]) {
  require gathers(members, sorted), is_permutation(sorted, given)
  claim gathers(members, given)

  prove every it in members { stands_for(it.value, values_named(given, it.name)) } by {
    permutation_map(
      sorted.filter(other => other.name == it.name),
      given.filter(other => other.name == it.name),
      other => other.value,
    )
  }
}

proof fn only_namesake(members: [Member], at: Int) {
  require 0 <= at < members.size,
    every other, it in members { other == at or it.name != members[at].name }
  claim values_named(members, members[at].name) == [members[at].value]
}

proof fn runs_are_namesakes(sorted: [Member]) {
  require every late in 0..sorted.size {
    every early in 0..late { sorted[early].name <= sorted[late].name }
  }

  spec runs = sorted.chunks_by(it => it.name)
  claim every run in runs { run == sorted.filter(it => it.name == run[0].name) }
  claim every was in sorted {
    any run in runs { run[0].name == was.name }
  }

  decreases sorted.size

  if sorted.size > 0 {
    end = runs[0].size
    rest = sorted[end..]
    runs_are_namesakes(rest)
    prove runs == [sorted[..end]] + rest.chunks_by(it => it.name)
    prove every it in sorted[..end] { it.name == sorted[0].name }
    prove every it in rest { it.name > sorted[0].name }
    prove sorted == sorted[..end] + rest
    prove sorted.filter(it => it.name == sorted[0].name) == sorted[..end] by {
      filter_join(sorted[..end], rest, it => it.name == sorted[0].name)
      filter_all(sorted[..end], it => it.name == sorted[0].name)
      filter_none(rest, it => it.name == sorted[0].name)
    }

    prove every run in rest.chunks_by(it => it.name) {
      run == sorted.filter(it => it.name == run[0].name)
    } by {
      prove run[0].name > sorted[0].name
      filter_join(sorted[..end], rest, it => it.name == run[0].name)
      filter_none(sorted[..end], it => it.name == run[0].name)
    }
  }
}

pub proof fn names_are_distinct(members: Members) {
  claim every it in members { members.count(other => other.name == it.name) == 1 }
  claim every it in members { field(members, it.name) == it.value }
}
