// What the rules make of an answer, for claims. This calls none of rewriting.stet.
part of rules

// `kept` is all of `given` and of the `arrivals` that move into it, apart from what's ignored, with
// each field at its new place.
pub spec fn Rules.is_prepared(
  self,
  given: Value,
  arrivals: [Move],
  kept: Value,
  place: [Text?],
  is_old: Bool,
) -> Bool {
  match kept {
    :scalar(_, _) | :line(_) => kept == given
    :list(kind, kept_items) => given is :list(given_kind, items)
      and given_kind == kind
      and if @says_ignore(place + [none]) {
        kept_items.is_empty()
      } else {
        kept_items.size == items.size
          and every at, it in kept_items { @is_prepared(items[at], [], it, place + [none], is_old) }
      }
    :object(kept_members) => {
      :object(members) = given else return false
      fields = @moves_of(members, place, is_old) + arrivals
      has_all = every was in fields {
        @says_ignore(place + [was.names[0]]) or any it in kept_members { it.name == was.names[0] }
      }

      has_all and every it in kept_members {
        (claimants, there) = (nesting.claimants(fields, it.name), place + [it.name])
        not @says_ignore(there)
          and if claimants.size == 1 {
            @is_prepared(claimants[0].value, claimants[0].arrivals, it.value, there, is_old)
          } else {
            claimants.size > 1
              and it.value is :list(:repeated, items)
              and items.size == claimants.size
              and every was in claimants {
                any one in items { @is_prepared(was.value, was.arrivals, one, there, is_old) }
              }
          }
      }
    }
  }
}

// An object's own members, each with the names that lead to its new place.
pub spec fn Rules.moves_of(self, members: [Member], place: [Text?], is_old: Bool) -> [Move] {
  members.map(it => Move { names: @names_for(it.name, place, is_old), value: it.value })
}

pub spec fn Rules.names_for(self, name: Text, place: [Text?], is_old: Bool) -> Names {
  if is_old and said_names(@structural, place + [name]) is some(names) { names } else { [name] }
}

// The field of an old answer that the new server has to have at `names`. It's none if that's
// ignored, or if a rename has left two fields with one name.
pub spec fn Rules.old_value_for(
  self,
  given: Value,
  arrivals: [Move],
  names: [Text],
  place: [Text?],
) -> Value? {
  decreases names.size

  if names.is_empty() { return given }
  :object(members) = given else return none
  claimants = nesting.claimants(@moves_of(members, place, true) + arrivals, names[0])
  if @says_ignore(place + [names[0]]) or claimants.size != 1 { return none }
  @old_value_for(claimants[0].value, claimants[0].arrivals, names[1..], place + [names[0]])
}
