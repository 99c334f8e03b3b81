// A short way for the scripts to write their rules. They can't import tests/shorthand.tests.
import repairs { Rational, Sum }

pub fn constant(number: Int) -> Sum { Sum.constant(Rational(number)) }
