// Where an object comes from. Sites and callers are numbered by the heap that they were added to.
import ./band { Band }

// A place in the program that allocates, such as a helper that makes strings.
pub type Site = distinct u32

// On whose behalf a site allocates, such as the routine that called that helper.
pub type Caller = distinct u32

pub data Origin { band: Band, caller: Caller }

// Whether a sample lived through the first collection that it met.
pub data Fate { origin: Origin, survived: Bool }
