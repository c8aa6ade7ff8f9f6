// Values for the tests of several modules.
import ./addresses
import ./rules { Rulebook }
import ./value { Value }

pub fn parsed(source: Str) -> Value { value.from_json(source) else panic("not JSON: {source}") }

pub fn rulebook(text: Str) -> Rulebook {
  rules.parse(text, addresses.of("http://old:1", "http://new:2"))
}

// Generated JSON. It has few names and numbers, so that two samples often overlap.
pub type Sample = null | number(Digit) | list(List<Sample>) | object(List<(Name, Sample)>)
pub type Digit = Int where 0 <= it <= 2
pub type Name = id | a | b

pub fn Sample.value(self) -> Value {
  match self {
    :null => parsed("null")
    :number(digit) => parsed("{digit}")
    :list(items) => :list(:array, items.map(item => item.value()))
    :object(members) => value.object(members.map(((name, item)) => value.Member {
      name: name.name,
      value: item.value(),
    }))
  }
}

pub fn Sample.text(self) -> Text { @value().show().replace("repeated ", "") }
