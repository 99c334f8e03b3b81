// Minimal repairs for records that break their consistency rules, by the Fellegi-Holt method.

pub module

import ./rational

pub type Rational = rational.Rational
