// How long a printed screen takes to wash out and prepare again.

// This is in working days. A form shows the message that follows `where`.
pub type Turnaround = Int where 1 <= it <= 10, "Enter a whole number from 1 to 10."
