// Helpers that several modules' tests share.
import ./attempts { Attempt, Reversal }
import ./timing { Span, Time }

pub fn timed(from: Time, to: Time) -> Attempt { :timed(Span { from, to }) }

pub fn reversed(start: Time, end: Time) -> Attempt { :reversed(Reversal { start, end }) }
