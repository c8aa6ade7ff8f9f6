// Makes copies of a list's items in which what differs only as allowed is the same, so that it has
// no say in how they're paired. It's still the items themselves that are compared and shown.
import ./path { Step }
import ./rules { Rules }
import ./value { Member, Value }

pub data StandIns { first: List<Value>, new: List<Value>, second: List<Value> }

// `steps` lead to the list. Numbers are left as they are, so `within` never pairs two keys.
pub fn of(first: [Value], new: [Value], second: [Value], rules: Rules, steps: [Step]) -> StandIns {
  var maker = Maker { rules, steps: copy steps }
  for item in first { maker.add_links(item) }
  for item in second { maker.add_links(item) }
  StandIns { first: maker.items(first), new: maker.items(new), second: maker.items(second) }
}

// `links` are the strings in the old lists that may have an address in them.
type Maker { rules: read Rules, steps: List<Step>, links: Set<Text> = Set() }

fn Maker.add_links(edit self, given: Value) {
  match given {
    :scalar(:string, quoted) if quoted.contains("://") => _ = @links.add(quoted)
    :scalar(_, _) | :line(_) => {}
    :list(_, items) => for item in items { @add_links(item) }
    :object(members) => for it in members { @add_links(it.value) }
  }
}

fn Maker.items(edit self, items: [Value]) -> List<Value> {
  claim result.size == items.size

  @steps.push(:index(0))
  var made = List<Value>()
  for item in items { made.push(@stand_in(item)) }
  _ = @steps.pop()
  made
}

fn Maker.stand_in(edit self, given: Value) -> Value {
  match given {
    :scalar(:string, quoted) => :scalar(:string, @string(quoted))
    :scalar(_, _) | :line(_) => given
    :list(kind, items) => :list(kind, @items(items))
    :object(members) => {
      var kept = List<Member>()
      for it in members {
        @steps.push(:field(it.name))
        is_left_out = it.value is :scalar(:null, _) and @rules.leeway(@steps).null_left_out
        if not is_left_out {
          kept.push(Member { name: it.name, value: @stand_in(it.value) })
        }

        _ = @steps.pop()
      }

      value.object(kept)
    }
  }
}

fn Maker.string(self, quoted: Str) -> Text {
  leeway = @rules.leeway(@steps)

  // The new server may give an old string as it was, or changed. And if the new address begins with
  // the old one, the changed string may be another of the old ones.
  var spelling = leeway.plain_spelling(quoted)
  while @links.has(spelling) {
    changed = leeway.readdressed(spelling)
    if changed == spelling { break }
    spelling = changed
  }

  spelling
}
