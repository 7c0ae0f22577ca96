// The same thing before a switch and after it.
pub data Compared<T> { before: T, after: T }
