// How a plan says where its values and its loops' limits come from.

// Where a template finds a value. `written` is how the template spells that, for error messages,
// with each of a fragment's arguments replaced by what was passed for it.
pub data Path { origin: Origin, fields: List<Text>, written: Text }

// The page's record, the current item of one of the running loops, or the number of items that one
// of them hasn't shown. The outermost loop is at depth 0.
pub type Origin = record | loop_item(depth: Size) | loop_rest(depth: Size)

// A number of items or bytes.
pub type Amount = Int where it >= 0

// More than any list or page has.
pub const no_limit: Amount = Int.max_value()

pub type Limit = fixed(Amount) | named(Path)

pub data Limits { max: Limit, within: Limit }
