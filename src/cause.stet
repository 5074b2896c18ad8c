// What sets a permitted speed.
import ./study { Speed }

// The speed that's permitted at one position, and the index in `all_restrictions` of the one that
// governs it. That's none if the train's top speed does.
pub data Permitted { speed: Speed, cause: Size? }
