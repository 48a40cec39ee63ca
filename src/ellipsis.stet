// The ellipsis that ends a preview, and begins most of the endings of folds. Claims and definitions
// spell it out instead, so that they'd catch a slip here.

pub const char: Char = '…'
pub const text: Str = "{char}"
