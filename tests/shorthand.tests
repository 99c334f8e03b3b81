// Short ways for the worked examples to write rules and records.
import repairs { Rational, Record, Repair, Sum, Test, Value }

pub fn number(value: Int) -> Value { :number(Rational(value)) }
pub fn constant(value: Int) -> Sum { Sum.constant(Rational(value)) }
pub fn has(name: Text, category: Text) -> Test { Test.one_of(name, [category]) }

// Reads a record such as "age=7 marital=married".
pub fn record(text: Str) -> Record {
  Map.of(text.words().list(), word => {
    (name, some(value)) = word.cut('=') else panic("each word has an equals sign")
    ("{name}", Rational.parse(value).map(parsed => Value.number(parsed)) else :category(value))
  })
}

pub fn offered(repair: Repair, name: Str) -> Text { "{repair.admissible(name)}" }
